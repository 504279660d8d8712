// The room behind the game, and the cake in the middle of it.
import ./layout { Area, Layout, Point }
import ./plates { Tile }

const table_edge = 268
const cake_depth = 36
const room_for_crumbs = 120.0

// The cake's side is drawn as copies of its top, each a little lower than the last.
const layer_depth = 3

pub view Scenery(layout: Layout, uncut: [Tile]) {
  <svg class="scenery" viewBox="0 0 {layout.shape.width} {layout.shape.height}" aria-hidden="true">
    if layout.shape == :wide {
      <Room/>
    }
    if layout.has_cake() {
      <Stand top={lowered(layout.stand().shrunk(-14.0), F64(cake_depth))}/>
      <Sponge top={layout.stand()} uncut={uncut} iced_size={layout.shape.iced_size}/>
    } else {
      <Stand top={layout.stand()}/>
      if layout.stand().height >= room_for_crumbs { <Crumbs top={layout.stand()}/> }
    }
  </svg>
}

// The wall runs far past the picture's edges, so that it fills a window of any shape.
view Room() {
  <pattern id="wallpaper" width="56" height="56" patternUnits="userSpaceOnUse">
    <rect class="wall" width="56" height="56"/>
    <rect class="wall-stripe" width="28" height="56"/>
  </pattern>
  <rect fill="url(#wallpaper)" x="-3000" y="-1500" width="7200" height={1500 + table_edge}/>
  for swag in -6..10 {
    <Bunting left={swag * 300}/>
  }
  <g class="door" transform="translate(1098 66)">
    <path class="door-frame" d="M -7 202 V 46 a 53 53 0 0 1 106 0 V 202 Z"/>
    <path class="door-leaf" d="M 0 202 V 46 a 46 46 0 0 1 92 0 V 202 Z"/>
    <circle class="door-glass" cx="46" cy="54" r="26"/>
    <path class="door-trim" d="M 46 28 v 52 M 20 54 h 52 M 18 202 v -58 h 56 v 58"/>
    <circle class="brass" cx="14" cy="120" r="6"/>
  </g>
  <rect class="table-edge" x="-3000" y={table_edge} width="7200" height="7"/>
}

view Bunting(left: Int) {
  <g class="bunting" transform="translate({left} 2)">
    <path class="string" d="M 0 0 Q 150 40 300 0"/>
    for flag in 0..6 {
      along = (F64(flag) + 0.5) / 6.0
      <path
        class="flag flag-{flag % 3}"
        d="M -14 0 H 14 L 0 27 Z"
        transform="translate({along * 300.0} {80.0 * along * (1.0 - along)}) rotate({15.0 - 30.0 * along})"
      />
    }
  </g>
}

view Stand(top: Area) {
  <Oval kind="shadow" area={lowered(top, 15.0)}/>
  <Oval kind="stand-edge" area={lowered(top, 7.0)}/>
  <Oval kind="stand" area={top}/>
  <Oval kind="doily" area={top.shrunk(12.0)}/>
}

view Crumbs(top: Area) {
  for crumb in 0..14 {
    spot = top.shrunk(F64(18 + crumb * 7 % 11)).rim(F64(crumb * crumb) * 0.37)
    <circle
      class={if crumb % 3 == 0 { "icing" } else { "sponge" }}
      cx={spot.x}
      cy={spot.y}
      r={2 + crumb % 2}
    />
  }
}

view Oval(kind: Literal, area: Area) {
  <ellipse
    class={kind}
    cx={area.center.x}
    cy={area.center.y}
    rx={area.width / 2.0}
    ry={area.height / 2.0}
  />
}

// What's left of the cake, which loses a slice with each letter.
view Sponge(top: Area, uncut: [Tile], iced_size: F64) {
  live outline = uncut.map(tile => slice(top, tile.id)).join(" ")

  for layer in reverse 1..=cake_depth / layer_depth {
    <path
      class="sponge"
      class.drip={layer <= 2}
      class.filling={layer is 7 | 8}
      d={@outline}
      transform="translate(0 {layer * layer_depth})"
    />
  }
  <path class="icing" d={@outline}/>
  for tile in uncut {
    <g class="slice">
      for part in -1..=1 {
        pearl = top.shrunk(5.0).rim(F64(tile.id) + F64(part) / 3.0)
        <circle class="cream" cx={pearl.x} cy={pearl.y} r="4.5"/>
      }
      berry = top.shrunk(32.0 + iced_size).rim(F64(tile.id))
      <circle
        class={if tile.id % 2 == 0 { "berry" } else { "cream" }}
        cx={berry.x}
        cy={berry.y}
        r="6"
      />
    </g>
  }
}

fn slice(top: Area, id: Int) -> Text {
  from = coordinates(top.rim(F64(id) - 0.5))
  to = coordinates(top.rim(F64(id) + 0.5))
  "M {coordinates(top.center)} L {from} A {top.width / 2.0} {top.height / 2.0} 0 0 1 {to} Z"
}

fn coordinates(point: Point) -> Text { "{point.x.to_fixed(1)} {point.y.to_fixed(1)}" }

fn lowered(area: Area, drop: F64) -> Area {
  Area { ..area, center: Point { x: area.center.x, y: area.center.y + drop } }
}
