import ../rules/crows { Sky }

data Spot { x: Int, y: Int, size: F64 }

const stars: List<Spot> = List.filled_by(34, i => Spot {
  x: i * i * 37 % 760,
  y: 8 + i * 53 % 170,
  size: 0.7 + F64(i % 3) * 0.45,
})

const firs: List<Spot> = List.filled_by(13, i => Spot {
  x: 14 + i * 64 + i * i * 11 % 41,
  y: 262,
  size: 0.7 + F64(i * 7 % 5) * 0.13,
})

const flowers: List<Spot> = List.filled_by(19, i => Spot {
  x: 18 + i * 42 + i * i * 7 % 23,
  y: 283 + i * 5 % 15,
  size: 0.7 + F64(i % 3) * 0.2,
})

// The backdrop, with the oak on the right. The sun or the moon is always just behind the crow's
// perch, so that a black bird shows against any sky.
pub view Wood(sky: Sky) {
  <g class="wood {sky.name}">
    <linearGradient id="sky" x2="0" y2="1">
      <stop class="zenith"/>
      <stop class="horizon" offset="0.8"/>
    </linearGradient>
    <rect width="900" height="300" fill="url(#sky)"/>
    if sky == :night {
      for i, star in stars key i {
        <circle class="glow" cx={star.x} cy={star.y} r={star.size}/>
      }
    } else {
      <path class="cloud" d="M340 74 a17 17 0 0 1 22 -20 a25 25 0 0 1 46 -4 a18 18 0 0 1 26 24Z"/>
      <path class="cloud" d="M330 150 a12 12 0 0 1 17 -13 a16 16 0 0 1 30 2 a9 9 0 0 1 12 11Z"/>
    }
    <circle class="glow" cx="655" cy="112" r="116" opacity="0.22"/>
    <circle class="glow" cx="655" cy="112" r="92"/>
    <path class="far" d="M0 214 Q110 168 250 206 T520 210 T900 200 V300 H0Z"/>
    for i, fir in firs key i {
      <path
        class="near"
        transform="translate({fir.x} {fir.y}) scale({fir.size})"
        d="M0 -62 l12 22 h-6 l12 20 h-7 l11 22 h-44 l11 -22 h-7 l12 -20 h-6Z"
      />
    }
    <path class="near" d="M0 250 Q160 232 340 250 T900 244 V300 H0Z"/>
    <path class="ground" d="M0 274 Q240 258 480 268 T900 264 V300 H0Z"/>
    <Oak/>
    for i, flower in flowers key i {
      <g transform="translate({flower.x} {flower.y}) scale({flower.size})">
        <path class="grass" d="M0 0 v-11 M0 0 q-2 -6 -6 -8 M0 0 q2 -5 7 -7"/>
        if i % 2 == 0 { <circle class="glow" cy="-12" r="3"/> }
      </g>
    }
    <ellipse cx="455" cy="291" rx="74" ry="6" opacity="0.15"/>
  </g>
}

view Oak() {
  for (x, y, radius) in [(742, -8, 40), (790, 28, 46), (850, 46, 50), (905, 72, 46)] key x {
    <circle class="deep-leaves" cx={x} cy={y} r={radius}/>
  }
  <path
    class="bark"
    d="M774 302 Q812 270 810 214 Q760 190 690 193 Q630 196 588 186 Q640 180 692 179 Q760 172 808 182 Q812 90 780 30 H885 Q866 120 872 210 Q874 270 908 302Z"
  />
  <path
    class="grain"
    d="M828 100 q5 30 1 58 M854 170 q-3 40 5 84 M826 226 q0 30 -12 52 M730 185 q30 -2 56 7"
  />
  <ellipse class="grain" cx="848" cy="128" rx="7" ry="12"/>
  for (x, y, radius) in [(700, -22, 34), (768, -6, 38), (822, 8, 44), (884, 24, 48)] key x {
    <circle class="leaves" cx={x} cy={y} r={radius}/>
  }
  for (x, y, angle) in [(594, 186, 205), (602, 188, 130), (618, 183, 245), (772, 180, 290)] key x {
    <path
      class="deep-leaves"
      transform="translate({x} {y}) rotate({angle})"
      d="M0 0 Q12 -12 27 0 Q12 12 0 0Z"
    />
  }
}
