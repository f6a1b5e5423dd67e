// The parts that the charts share.
import ../axis { Axis }

// The frame of a chart. Its labels are HTML and not SVG, so they keep their size as it stretches.
pub view Plot(axis: Axis, tick: view(F64), children: view(), ...div) {
  <div class="plot" ...>
    for index, value in axis.ticks() key index {
      <div class="gridline" style.top="{axis.from_top(value)}%" aria-hidden="true">
        <span>tick(value)</span>
      </div>
    }
    children()
  </div>
}

// A drawing that fills its plot. It's `width` units across and 100 down.
pub view Drawing(width: Int, label: Str, children: view()) {
  <svg viewBox="0 0 {width} 100" preserveAspectRatio="none" role="img" aria-label={label}>
    children()
  </svg>
}

pub view Caption(title: Str, children: view()) {
  <div class="caption"><h3>{title}</h3><ul>children()</ul></div>
}

// One entry in a legend. Its class gives the color, and `line` or `dashed` the shape.
pub view Key(children: view(), ...li) {<li class="swatch" ...>children()</li>}
