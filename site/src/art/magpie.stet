// The magpie faces left, with her feet at the origin.
pub view MagpieFigure(is_talking: Bool) {
  <g class="pied" class.talking={is_talking}>
    <path class="legs" d="M-4 -14 L-6 0 h-6 M7 -14 L7 0 h-6"/>
    <path class="tail" d="M18 -32 L84 -56 Q93 -55 88 -47 L22 -20Z"/>
    <path
      class="coat"
      d="M-26 -48 C-30 -24 -16 -11 2 -11 C16 -11 26 -20 28 -28 C16 -38 4 -46 -6 -56Z"
    />
    <path class="white" d="M-20 -24 Q-8 -36 16 -16 Q-8 -5 -20 -24Z"/>
    <path class="wing" d="M-8 -40 C8 -44 24 -34 38 -22 C16 -17 -8 -22 -8 -40Z"/>
    <path class="white" d="M-9 -41 Q4 -46 16 -37 Q0 -31 -9 -41Z"/>
    <path class="bill jaw" d="M-28 -52 L-44 -51 L-28 -47Z"/>
    <circle class="coat" cx="-18" cy="-53" r="13"/>
    <path class="bill" d="M-29 -58 Q-40 -57 -47 -51 H-29Z"/>
    <circle class="white" cx="-22" cy="-56" r="3.6"/>
    <circle cx="-23" cy="-57" r="1.9" fill="#14111d"/>
  </g>
}
