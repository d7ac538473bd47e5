import ../rules/svg { Layer }
import ../state/shown { Version }

// Every picture on the page is drawn from the same rectangles that are exported.
pub view Layers(layers: [Layer]) {
  <g class="pixels" shape-rendering="crispEdges">
    for layer in layers {
      <path fill="{layer.color.css()}" d={svg.path(layer.rects)}/>
    }
  </g>
}

pub view Picture(version: Version, width: Int) {
  <svg
    viewBox="0 0 {version.side} {version.side}"
    width={width}
    height={width}
    data-side={version.side}
    aria-hidden="true"
  >
    <Layers layers={version.layers}/>
  </svg>
}
