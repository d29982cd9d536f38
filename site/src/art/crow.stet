import ../mood { Mood }
import ../rules/crows { Hat }
import ./hats { Headwear }

// The crow faces left, with her feet at the origin. She puffs up as `pride` goes from 0 to 1.
pub view CrowFigure(hat: Hat, mood: Mood, pride: F64 = 0.0) {
  <g class="crow {mood.name}" style.--pride={pride}>
    <g transform="translate(30 -28)">
      for spread in [-1, 1, 0] {
        <path class="tail" style.--spread={spread} d="M0 -7 L60 -10 Q78 0 60 10 L0 7Z"/>
      }
    </g>
    <path class="legs" d="M-6 -16 L-8 0 m-9 3 q9 -7 16 1 M12 -16 L12 0 m-9 4 q9 -8 16 0"/>
    <g class="torso">
      <path
        class="coat"
        d="M-36 -78 C-52 -50 -36 -14 0 -12 C24 -11 44 -16 50 -24 C44 -52 24 -74 4 -90Z"
      />
      <path class="sheen" d="M-34 -48 q4 6 8 0 q4 6 8 0 M-29 -37 q4 6 8 0 q4 6 8 0"/>
      <g class="wing">
        <path d="M-4 -66 C22 -72 50 -44 66 -14 Q52 -14 45 -20 Q37 -16 27 -23 C4 -24 -16 -46 -4 -66Z"/>
        <path class="sheen" d="M8 -54 Q32 -46 46 -26 M5 -44 Q18 -38 28 -29"/>
      </g>
    </g>
    <g class="head">
      <path class="coat" d="M0 -102 l15 1 l-8 7 l11 5 l-11 3 l7 9 l-18 -2Z"/>
      <path class="jaw" d="M-34 -86 L-74 -83 Q-56 -73 -32 -76Z"/>
      <circle class="coat" cx="-17" cy="-89" r="25"/>
      <path class="bill" d="M-38 -99 Q-64 -100 -82 -82 L-35 -84Z"/>
      <ellipse class="blush" cx="-15" cy="-80" rx="7" ry="4"/>
      <g transform="translate(-23 -94)"><Eye mood={mood}/></g>
      <g transform="translate(-13 -110) rotate(10)"><Headwear hat={hat}/></g>
    </g>
    <path class="pearls" d="M-39 -68 Q-18 -50 9 -76"/>
  </g>
}

view Eye(mood: Mood) {
  match mood {
    :preening | :pleased | :singing => <path
      class="lashes"
      d="M-8 -1 Q0 7 8 -1 M-4 2 l-2 4 M1 3 v5 M6 1 l3 4"
    />
    :watching | :waiting | :offended => {
      <circle r="8" fill="#fffaee"/>
      <circle cx="-3" cy="2" r="3.8" fill="#14111d"/>
      if mood == :watching { <path d="M-8.5 0 A8.5 8.5 0 0 1 8.5 0Z" fill="#8f78c9"/> }
      if mood == :offended { <path class="coat" d="M-10 2 L10 -7 V-10 H-10Z"/> }
    }
  }
}
