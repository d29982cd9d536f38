// A wedge that's about 48 wide and 34 high, and is centered on the origin.
pub view Cheese() {
  <g stroke="#b97a08" stroke-width="1.4" stroke-linejoin="round">
    <path d="M-23 -3 L8 -16 Q20 -13 23 -5Z" fill="#ffe58c"/>
    <path d="M-23 -3 L23 -5 V14 L-23 16Z" fill="#ffcb3d"/>
  </g>
  <g fill="#e5a015">
    <circle cx="-13" cy="7" r="3.6"/>
    <circle cx="1" cy="2" r="2.4"/>
    <circle cx="12" cy="8" r="3"/>
  </g>
}
