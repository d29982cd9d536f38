import ../rules/crows { Hat }

// The top of her head is at the origin.
pub view Headwear(hat: Hat) {
  match hat {
    :bow => {
      <path d="M0 -4 L-18 -18 Q-25 -6 -19 4Z M0 -4 L18 -18 Q25 -6 19 4Z" fill="#f0789b"/>
      <circle cy="-4" r="5" fill="#d24d78"/>
    }
    :boater => {
      <rect x="-17" y="-16" width="34" height="17" rx="3" fill="#efd28a"/>
      <rect x="-17" y="-7" width="34" height="6" fill="#c8413b"/>
      <rect x="-30" y="-1" width="60" height="5" rx="2.5" fill="#dfbb66"/>
      for x in [5, 14] {
        <circle cx={x} cy="-6" r="3.2" fill="#ffcb3d" stroke="white" stroke-width="3"/>
      }
    }
    :tiara => {
      <path
        d="M-16 3 L-17 -9 L-8 -5 L0 -19 L8 -5 L17 -9 L16 3 Q0 -3 -16 3Z"
        fill="#cfd6f2"
        stroke="#6f78ad"
      />
      <circle cy="-7" r="3.2" fill="#9b4fd0"/>
    }
    :wig => {
      for (x, y) in [(22, 36), (23, 25), (20, 14), (14, 4), (4, -2), (-7, -2), (-16, 1)] key x {
        <circle cx={x} cy={y} r="7.5" fill="#f7f3ea" stroke="#bdb6a8" stroke-width="1.2"/>
      }
    }
    :top_hat => {
      <path d="M-14 1 L-17 -32 H17 L14 1Z" fill="#8a2846"/>
      <rect x="-15" y="-9" width="30" height="6" fill="#ffcb3d"/>
      <rect x="-25" y="-2" width="50" height="6" rx="3" fill="#6d1d37"/>
    }
    :mortarboard => {
      <path d="M-15 -9 H15 V4 Q0 -1 -15 4Z" fill="#1f4d5c"/>
      <path d="M-31 -11 L0 -20 L31 -11 L0 -3Z" fill="#2c6b80"/>
      <path
        d="M0 -12 L25 -8 V10"
        fill="none"
        stroke="#ffcb3d"
        stroke-width="2.5"
        stroke-linecap="round"
      />
    }
    :plume => {
      <path d="M0 0 C-2 -26 22 -36 38 -18 C22 -22 12 -12 0 0Z" fill="#ffd9a8"/>
      <path d="M0 0 C-16 -22 -2 -44 20 -38 C6 -28 6 -14 0 0Z" fill="#d92f4f"/>
      <circle r="5" fill="#3fc1b0" stroke="#ffcb3d" stroke-width="2"/>
    }
    :crown => {
      <path d="M-16 3 L-21 -23 L-9 -12 L0 -29 L9 -12 L21 -23 L16 3Z" fill="#ffcb3d"/>
      for x in [-9, 0, 9] { <circle cx={x} cy="-4" r="2.6" fill="#c8413b"/> }
    }
  }
}
