import ../rules/flaws { Flaw, Kind }
import ../state/double_clicks
import ../state/review
import ../state/workshop
import ./marks { Legend }

pub view FlawList() {
  <section aria-label="Jagged places" tabindex="-1">
    <h2>"Jagged places at {workshop.side} px"</h2>
    for kind in Kind.all {
      <Group kind={kind}/>
    }
  </section>
}

view Group(kind: Kind) {
  live found = review.found.filter(flaw => flaw.kind == kind)
  live is_marked = not review.hidden_kinds.has(kind)

  <div class="group flaws-{kind.name}">
    <label>
      <input
        type="checkbox"
        aria-label="Mark {kind.title.lower_ascii()}"
        checked={@is_marked}
        on.change={review.set_marked(kind, checked)}
      />
      <strong>{kind.title}</strong>
      <Legend kind={kind}/>
      <span class="badge" class.success={@found.is_empty()} class.warning={not @found.is_empty()}>
        "{@found.size}"
      </span>
    </label>
    <small>{kind.advice}</small>
    if @is_marked and not @found.is_empty() {
      <ul aria-label={kind.title}>
        for flaw in @found key flaw.points {
          <Row flaw={flaw}/>
        }
      </ul>
      if @found.count(flaw => flaw.mend is not none) > 1 {
        <button class="small" on.click={fix(@found, event)}>
          "Fix these {kind.title.lower_ascii()}"
        </button>
      }
    }
  </div>
}

// A fix can bring other marks to the same place in the list.
fn fix(chosen: [Flaw], click: PointerEvent) {
  if double_clicks.admit_and_remember(click) { review.mend(chosen) }
}

view Row(flaw: Flaw) {
  place = "{flaw.points[0].x}, {flaw.points[0].y}"

  <li
    tabindex={if flaw.mend is none { 0 } else { -1 }}
    on.pointerenter={review.spotlight(flaw)}
    on.pointerleave={review.spotlight(none)}
    on.focusin={review.spotlight(flaw)}
    on.focusout={review.spotlight(none)}
  >
    <span class="number">"At {place}"</span>
    if flaw.mend is none {
      <span class="muted">{flaw.detail}</span>
    } else {
      <button class="link" aria-label="Fix {place}" on.click={fix([flaw], event)}>"Fix"</button>
    }
  </li>
}
