// A magpie's tail feather, about 34 wide and high, which is centered on the origin.
pub view Plume() {
  <path
    d="M-11 11 C-14 -4 0 -15 16 -16 C16 -8 12 -2 8 2 l-5 0 l2 3 C0 9 -5 11 -11 11Z"
    fill="#1f5f8b"
  />
  <path d="M-11 11 C-14 -4 0 -15 16 -16Z" fill="#2a9485"/>
  <path d="M-16 16 L10 -10" stroke="#24213a" stroke-width="1.6" stroke-linecap="round"/>
}
