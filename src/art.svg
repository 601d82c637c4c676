<defs>
  <!-- Each item is about 24 wide, and is centered on the origin. -->
  <g id="bread" stroke="#6b4218" stroke-width="1.3" stroke-linecap="round">
    <path d="M-13 5 C-14 -12 14 -12 13 5 Q13 8 9 8 H-9 Q-13 8 -13 5Z" fill="#e5ad5c"/>
    <path d="M-7 1 l3 -5 M-1.5 1 l3 -5 M4 1 l3 -5"/>
  </g>
  <g id="dates" fill="#77304a" stroke="#f6e7d8" stroke-width="0.8">
    <ellipse cx="-6" cy="3" rx="4" ry="7" transform="rotate(22 -6 3)"/>
    <ellipse cx="6" cy="3" rx="4" ry="7" transform="rotate(-22 6 3)"/>
    <ellipse cy="-1" rx="4" ry="7.5"/>
  </g>
  <g id="jar" stroke="#12505e" stroke-width="1.3" stroke-linejoin="round">
    <path d="M3 -9 C12 -11 12 -3 8 -1" fill="none"/>
    <path d="M-5 -13 H5 L3 -7 C12 -3 10 8 4 12 H-4 C-10 8 -12 -3 -3 -7Z" fill="#2f9db3"/>
    <path d="M-7 2 q1.75 -3 3.5 0 t3.5 0 t3.5 0 t3.5 0" fill="none" stroke="#fff"/>
  </g>

  <!-- The basket hangs from the origin. Its contents go between these two parts. -->
  <path id="handle" d="M-33 46 L0 0 L33 46" fill="none" stroke="#5d4630" stroke-width="2.5"
    stroke-linejoin="round"/>
  <g id="wicker" stroke="#5d4630" stroke-linejoin="round" stroke-linecap="round">
    <path d="M-35 46 H35 L27 68 H-27Z" fill="#ddb878" stroke-width="2"/>
    <path d="M-32 54 H32 M-29 61 H29 M-21 46 l5 22 M-7 46 l2 22 M7 46 l-2 22 M21 46 l-5 22"
      fill="none" opacity="0.6"/>
    <path d="M-36 46 H36" stroke-width="4"/>
  </g>

  <marker id="arrowhead" viewBox="0 0 10 10" refX="2" refY="5" markerWidth="3" markerHeight="3"
    orient="auto">
    <path d="M0 0 L10 5 L0 10Z" fill="#d9232e"/>
  </marker>

  <!-- The hermit stands on the origin, with his hands open in prayer. -->
  <g id="hermit" stroke-linecap="round" stroke-linejoin="round">
    <circle cy="-51" r="12" fill="#f6d56f"/>
    <path d="M-14 -32 l-4 -9 M14 -32 l4 -9" stroke="#c48e62" stroke-width="3.6"/>
    <path d="M-6 -41 L-12 -31 L-15 -35 M6 -41 L12 -31 L15 -35" fill="none" stroke="#4a3b35"
      stroke-width="6"/>
    <path d="M-7 -44 H7 L11 0 H-11Z" fill="#4a3b35"/>
    <path d="M-3 -42 H3 L4 0 H-4Z" fill="#8b7763"/>
    <path d="M-8.4 -24 H8.4 M2 -24 l1 9" stroke="#ddb878" stroke-width="1.2"/>
    <path d="M-8 -43 C-9 -54 -6 -58 0 -60 C6 -58 9 -54 8 -43Z" fill="#4a3b35"/>
    <circle cy="-50" r="5.4" fill="#d8a679"/>
    <path d="M-5.3 -49 Q-5 -39 0 -33 Q5 -39 5.3 -49 Q3 -46.5 0 -48 Q-3 -46.5 -5.3 -49Z" fill="#f4f0e6"/>
    <path d="M-3.6 -51.4 q1.2 1 2.4 0 M1.2 -51.4 q1.2 1 2.4 0 M-1.5 -46.2 q1.5 1.1 3 0" fill="none"
      stroke="#4a3b35" stroke-width="0.55"/>
  </g>

  <!-- A scene is 340 by 300, with the ground at 276 and the pulley at (224, 46). -->
  <g id="landscape">
    <rect width="340" height="300" fill="#dcecf3"/>
    <path d="M0 246 Q45 222 100 243 T215 240 T340 232 V300 H0Z" fill="#ecdfc0"/>
    <rect y="276" width="340" height="24" fill="#dbc493"/>
    <path d="M265 80 V36 H218 M265 58 L243 36" fill="none" stroke="#5d4630" stroke-width="4"/>
    <path d="M224 36 v8" stroke="#5d4630" stroke-width="2"/>
    <circle cx="219" cy="46" r="5" fill="#ddb878" stroke="#5d4630" stroke-width="2"/>
    <g fill="#fbf7ec" stroke="#8d8068" stroke-width="1.5" stroke-linejoin="round">
      <path d="M280 100 H304 L306 260 H278Z"/>
      <path d="M286 104 l-1 152 M292 104 v152 M298 104 l1 152" stroke-width="0.6"/>
      <path d="M270 87 H314 Q305 92 305 101 H279 Q279 92 270 87Z"/>
      <path d="M260 80 H322 v7 H260Z M273 260 H311 v8 H273Z M266 268 H318 v9 H266Z"/>
    </g>
    <use href="#hermit" x="295" y="80"/>
  </g>

  <!-- The novice at the rope's end stands on the origin. scene.stet knows where his hands are. -->
  <g id="novice-head">
    <circle r="8" fill="#c48e62"/>
    <path d="M-8 3 A8.5 8.5 0 0 1 5 -7 Q-1 -4 -3 4Z" fill="#33261f"/>
    <path d="M2 -2 q1.3 1 2.6 0 M2.5 3.5 q1.8 0.8 3.4 -0.6" fill="none" stroke="#33261f"
      stroke-width="0.9"/>
  </g>
  <g id="hauling" fill="none" stroke="#c48e62" stroke-width="5.5" stroke-linecap="round"
    stroke-linejoin="round">
    <path d="M-5 -24 L-12 -2 h4 M4 -24 L11 -14 L12 -2 h4"/>
    <path d="M-10 -53 L-2 -54 L8 -25 H-10Z" fill="#2d5c9e" stroke="#2d5c9e"/>
    <path d="M-3 -51 L12 -53 L24 -63 M-6 -49 L4 -39 L18 -48"/>
    <use href="#novice-head" transform="translate(-8 -66) rotate(-15)" stroke="none"/>
  </g>
  <g id="heaving" fill="none" stroke="#c48e62" stroke-width="5.5" stroke-linecap="round"
    stroke-linejoin="round">
    <path d="M-9 -21 L1 -15 L-3 -2 h4 M-2 -22 L11 -15 L20 -2 l4 -2"/>
    <path d="M-28 -42 L-21 -47 L1 -24 L-13 -17Z" fill="#2d5c9e" stroke="#2d5c9e"/>
    <path d="M-21 -44 L14 -46 M-23 -41 L-7 -33 L10 -37"/>
    <use href="#novice-head" transform="translate(-32 -55) rotate(-35)" stroke="none"/>
  </g>
  <g id="holding" fill="none" stroke="#c48e62" stroke-width="5.5" stroke-linecap="round"
    stroke-linejoin="round">
    <path d="M-4 -24 V-2 h4 M4 -24 V-2 h4"/>
    <path d="M-4 -55 H4 L8 -25 H-8Z" fill="#2d5c9e" stroke="#2d5c9e"/>
    <path d="M2 -52 L11 -46 L21 -54 M-1 -51 L4 -39 L17 -44"/>
    <use href="#novice-head" transform="translate(0 -68) rotate(-8)" stroke="none"/>
  </g>
  <g id="slipping" fill="none" stroke="#c48e62" stroke-width="5.5" stroke-linecap="round"
    stroke-linejoin="round">
    <path d="M-3 -24 L-9 -13 L-17 -4 l3 2 M5 -24 L8 -2 h4"/>
    <path d="M3 -55 L11 -53 L9 -25 L-8 -26Z" fill="#2d5c9e" stroke="#2d5c9e"/>
    <path d="M9 -52 L22 -60 L30 -75 M6 -50 L18 -47 L25 -62"/>
    <use href="#novice-head" transform="translate(7 -67) rotate(-20)" stroke="none"/>
  </g>

  <!-- What a spill leaves on the ground. -->
  <g id="spilled-jar" stroke="#12505e" stroke-linejoin="round">
    <ellipse cy="3" rx="22" ry="4.5" fill="#8fd0e0" stroke="none"/>
    <path d="M-14 2 q-2 -9 4 -12 l2 5 l4 -1 l-1 8Z M2 3 l4 -8 l5 7Z M14 1 l5 -3 l1 5Z" fill="#2f9db3"/>
  </g>
  <g id="spilled-dates" fill="#77304a">
    <ellipse cx="-11" cy="3" rx="4" ry="2.3"/><ellipse cx="-1" cy="7" rx="4" ry="2.3"/>
    <ellipse cx="2" rx="4" ry="2.3"/><ellipse cx="12" cy="5" rx="4" ry="2.3"/>
  </g>
  <g id="spilled-bread">
    <use href="#bread" transform="scale(0.7)"/>
    <path d="M10 -3 l4 -2 q4 -5 7 1 l9 -2 l-5 5 q-5 7 -11 -1Z M19 2 v4" fill="#6b5a4a" stroke="#6b5a4a"/>
  </g>
</defs>
