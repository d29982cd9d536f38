<svg xmlns="http://www.w3.org/2000/svg" viewBox="-25 -25 50 50">
  <g stroke="#b97a08" stroke-width="2" stroke-linejoin="round">
    <path d="M-23 -3 L8 -16 Q20 -13 23 -5Z" fill="#ffe58c"/>
    <path d="M-23 -3 L23 -5 V14 L-23 16Z" fill="#ffcb3d"/>
  </g>
  <circle cx="-11" cy="7" r="4.5" fill="#e5a015"/>
  <circle cx="10" cy="5" r="3.5" fill="#e5a015"/>
</svg>
