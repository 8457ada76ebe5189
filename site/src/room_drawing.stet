// A drawing of a bedroom, with the pets that live in the home. It stands in for a photo.
import ../../share/questions { Answer }

const wall_hues = [18, 40, 95, 160, 200, 265, 345]

// A room's id chooses its colors and which way it faces, so it looks the same on every screen.
pub view RoomDrawing(id: Str, answers: [Answer]) {
  live seed = id.bytes.sum(byte => Int(byte))
  live hue = wall_hues[@seed % wall_hues.size]

  <svg class="picture" class.mirrored={@seed % 2 == 1} viewBox="0 0 320 160" aria-hidden="true">
    <rect width="320" height="160" fill="hsl({@hue} 42% 86%)"/>
    <rect y="124" width="320" height="36" fill="#d9b68c"/>
    <rect y="120" width="320" height="5" fill="#fffaf0"/>
    <ellipse cx="190" cy="146" rx="84" ry="9" fill="hsl({@hue} 30% 62%)"/>
    <SunnyWindow hue={@hue}/>
    <Bed hue={@hue}/>
    <Plant/>
    if answers.has(:cats) { <Cat/> }
    if answers.has(:dogs) { <Dog/> }
    if answers.has(:other_pets) { <FishBowl/> }
  </svg>
}

view SunnyWindow(hue: Int) {
  <g>
    <rect x="186" y="22" width="70" height="68" fill="#cfe8f3"/>
    <circle cx="236" cy="40" r="8" fill="#f7c95c"/>
    <path d="M186 90V78q18-14 36-2t34-4v18z" fill="#9cc596"/>
    <path d="M186 22h70v68h-70zM221 22v68M186 56h70" fill="none" stroke="#fffaf0" stroke-width="4"/>
    <path d="M174 16h22q0 50-14 82h-8zM268 16h-22q0 50 14 82h8z" fill="hsl({hue} 38% 62%)"/>
    <path d="M170 16h102" stroke="#7a5638" stroke-width="3" stroke-linecap="round"/>
  </g>
}

view Bed(hue: Int) {
  <g>
    <rect x="62" y="28" width="34" height="26" fill="#fffaf0" stroke="#7a5638" stroke-width="2"/>
    <path d="M66 50l9-14 7 9 4-5 6 10z" fill="hsl({hue} 38% 52%)"/>
    <path
      d="M24 76v60M150 104v32M24 122h126"
      stroke="#7a5638"
      stroke-width="7"
      stroke-linecap="round"
    />
    <rect x="28" y="100" width="118" height="19" rx="4" fill="#fffaf0"/>
    <rect x="30" y="88" width="32" height="14" rx="7" fill="#fff"/>
    <rect x="64" y="95" width="83" height="28" rx="6" fill="hsl({hue} 40% 45%)"/>
    <rect x="64" y="95" width="13" height="28" rx="4" fill="hsl({hue} 40% 68%)"/>
  </g>
}

view Plant() {
  <g>
    <path
      d="M292 118q-20-12-16-32 14 8 16 32q-8-28 2-44 8 20-2 44q4-22 18-26 0 18-18 26"
      fill="#4f8a5b"
    />
    <path d="M280 116h24l-4 22h-16z" fill="#c96f4a"/>
  </g>
}

view Cat() {
  <g class="cat" fill="#3d3a3a">
    <path d="M104 96q-2-18 9-20 11 2 10 20zM105 72l-1-12 7 5h4l7-5-1 12q-1 7-8 7t-8-7"/>
    <path
      d="M121 94q12 0 9-13"
      fill="none"
      stroke="#3d3a3a"
      stroke-width="3.5"
      stroke-linecap="round"
    />
    <path d="M110 71h.1M116 71h.1" stroke="#f7c95c" stroke-width="2.4" stroke-linecap="round"/>
  </g>
}

view Dog() {
  <g class="dog" fill="#a8683a">
    <rect x="194" y="128" width="46" height="19" rx="9"/>
    <path
      d="M184 144h16M238 134q9-2 10-11"
      fill="none"
      stroke="#a8683a"
      stroke-width="5"
      stroke-linecap="round"
    />
    <circle cx="195" cy="124" r="10"/>
    <rect x="179" y="123" width="16" height="9" rx="4"/>
    <ellipse cx="201" cy="126" rx="4" ry="9" fill="#6d4022"/>
    <path d="M191 121h.1M180 125h.1" stroke="#2b2220" stroke-width="3" stroke-linecap="round"/>
  </g>
}

view FishBowl() {
  <g class="fish">
    <path d="M131 35h14a12 12 0 0 1-2 21h-10a12 12 0 0 1-2-21" fill="#b5dff0" stroke="#fff"/>
    <path d="M131 46q5-6 10-1l4-3v8l-4-3q-5 5-10-1" fill="#ee8434"/>
    <path d="M120 58h36" stroke="#7a5638" stroke-width="3" stroke-linecap="round"/>
  </g>
}
