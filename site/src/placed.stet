// Puts HTML at a spot in the room.
import ./layout { Area }

pub view Placed(area: Area, children: view(), ...div) {
  <div
    ...
    class="placed"
    style.--x={area.center.x}
    style.--y={area.center.y}
    style.--width={area.width}
    style.--height={area.height}
  >
    children()
  </div>
}
