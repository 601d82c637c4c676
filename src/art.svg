<defs>
  <!-- Each item is about 24 wide, and is centered on the origin. -->
  <g id="bread" stroke="#6b4218" stroke-width="1.3" stroke-linecap="round">
    <path d="M-13 5 C-14 -12 14 -12 13 5 Q13 8 9 8 H-9 Q-13 8 -13 5Z" fill="#e5ad5c"/>
    <path d="M-7 1 l3 -5 M-1.5 1 l3 -5 M4 1 l3 -5"/>
  </g>
  <g id="dates" fill="#77304a" stroke="#f6e7d8" stroke-width="0.8">
    <ellipse cx="-6" cy="3" rx="4" ry="7" transform="rotate(22 -6 3)"/>
    <ellipse cx="6" cy="3" rx="4" ry="7" transform="rotate(-22 6 3)"/>
    <ellipse cy="-1" rx="4" ry="7.5"/>
  </g>
  <g id="jar" stroke="#12505e" stroke-width="1.3" stroke-linejoin="round">
    <path d="M3 -9 C12 -11 12 -3 8 -1" fill="none"/>
    <path d="M-5 -13 H5 L3 -7 C12 -3 10 8 4 12 H-4 C-10 8 -12 -3 -3 -7Z" fill="#2f9db3"/>
    <path d="M-7 2 q1.75 -3 3.5 0 t3.5 0 t3.5 0 t3.5 0" fill="none" stroke="#fff"/>
  </g>
</defs>
