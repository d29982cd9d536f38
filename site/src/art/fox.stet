import ../mood { Mood }

// The fox sits at the origin and looks up to the right. `mood` is the crow's, which he hangs on.
pub view FoxFigure(mood: Mood) {
  <g class="fox {mood.name}">
    <g class="brush">
      <path class="fur" d="M-24 -2 C-80 8 -128 -26 -112 -92 C-78 -80 -72 -38 -24 -30Z"/>
      <path
        class="cream"
        d="M-112 -92 Q-119 -64 -110 -44 l6 -13 l7 7 l1 -13 l13 0 Q-94 -85 -112 -92Z"
      />
    </g>
    <path class="fur" d="M-38 0 C-54 -40 -22 -66 -10 -100 L30 -94 C42 -64 30 -34 26 0Z"/>
    <path class="cream" d="M6 -92 L31 -94 C39 -72 35 -54 27 -34 l-6 -12 l-4 5 C8 -56 4 -74 6 -92Z"/>
    <path class="shade" d="M-38 0 C-48 -30 -22 -48 -6 -32 Q4 -20 -2 0Z"/>
    <path class="socks" d="M-24 -3 H0 M13 -22 V-3 h5 M25 -22 V-3 h7"/>
    <g class="head">
      <g class="ears">
        <path class="shade" d="M4 -122 L8 -160 Q26 -144 27 -120Z"/>
        <path class="fur" d="M-16 -110 L-18 -158 Q6 -146 12 -122Z"/>
        <path class="dark" d="M-11 -122 L-13 -148 Q0 -139 3 -126Z"/>
      </g>
      <path class="cream jaw" d="M16 -100 L68 -101 Q52 -86 14 -85Z"/>
      <path
        class="fur"
        d="M-16 -118 C-4 -134 26 -134 38 -117 Q54 -110 76 -109 Q70 -96 30 -95 Q0 -78 -30 -92 l11 -5 l-9 -7Z"
      />
      <path
        class="cream"
        d="M-30 -92 Q4 -110 30 -102 Q54 -102 74 -106 Q66 -96 32 -95 Q4 -76 -30 -92Z"
      />
      <ellipse class="dark" cx="75" cy="-108" rx="5.5" ry="4.5"/>
      <path class="line" d="M20 -99 q4 5 14 4"/>
      if mood == :singing {
        <path class="line" d="M17 -113 q7 -8 14 0"/>
      } else {
        <path class="cream" d="M14 -116 q11 -7 19 4 q-13 4 -19 -4Z"/>
        <circle class="dark" cx="26" cy="-115" r="3.3"/>
        <path class="line" d="M13 -116 q12 -7 20 3"/>
      }
    </g>
  </g>
}
