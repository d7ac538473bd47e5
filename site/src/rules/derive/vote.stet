// The vote, which gives each cell one of the inks that lie under it.
part of derive

// The fields count in this order: each only settles a tie in the ones before it.
data Votes {
  // How many edges of thin pixels face the transparent outside. An outline must not spring a leak.
  silhouette: Int = 0,
  // How much the thin pixels stand out from their neighbors.
  line: Int = 0,
  area: Int = 0,
}

data Candidate { ink: Ink, votes: Votes = Votes {} }

fn Draft.vote(edit self) {
  claim @small.side == old @small.side and identical(@palette, old @palette)

  for cell in @small.points() {
    standing = @candidates(cell)
    winner = @decide(standing, cell)
    @small.set(cell, winner.ink)
    if winner.votes.line > 0 { @lines[cell] = winner.votes.area }
    if standing.size > 1 { @contested.push((cell, standing.map(it => it.ink))) }
  }
}

fn Draft.candidates(self, cell: Point) -> List<Candidate> {
  claim every candidate in result { @palette.offers(candidate.ink) }

  // Most cells lie wholly in a flat area, and needn't be searched for lines.
  points = @scale.points_under(cell)
  first_ink = @large.at(points[0])
  if points.all(point => @large.at(point) == first_ink) { return [Candidate { ink: first_ink }] }

  var standing = List<Candidate>()
  for point in points {
    ink = @large.at(point)
    place = standing.find_where(it => it.ink == ink) else standing.size
    if place == standing.size { standing.push(Candidate { ink }) }

    edit votes = standing[place].votes
    votes.area += @scale.shared_area(point, cell)
    if thin_lines.speaks_for(point, cell, @large, @scale) {
      votes.silhouette += point.beside().count(other => @large.at(other) == clear)
      votes.line += 1 + point.beside().sum(other => @contrast(ink, @large.at(other)))
    }
  }

  standing
}

fn Draft.contrast(self, ink: Ink, other: Ink) -> Int {
  (@palette.darkness(ink) - @palette.darkness(other)).abs()
}

fn Draft.decide(self, standing: [Candidate], cell: Point) -> Candidate {
  claim standing.has(result)

  winner = @elect(standing)
  if not cell.is_on_rim(@scale.small) or @background != winner.ink { return winner }

  // A narrow margin of background votes as if it were the outline, so it gives way to a real one.
  frames = standing.filter(it => @background_yields_to(it.ink, cell))
  if frames.is_empty() { winner } else { @elect(frames) }
}

// A tie goes to the darker color and never depends on position, so a mirrored icon stays mirrored.
fn Draft.elect(self, standing: [Candidate]) -> Candidate {
  claim standing.has(result)

  winner = standing.max_by(it => {
    (it.votes.silhouette, it.votes.line, it.votes.area, @palette.darkness(it.ink), it.ink)
  })

  winner else panic("every small pixel has a large one under it")
}
