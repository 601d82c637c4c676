<svg xmlns='http://www.w3.org/2000/svg' width='1500' height='1814'
  viewBox='0 0 1500 1814' fill='#1d2c47'
  font-family='Helvetica, Arial, Liberation Sans, sans-serif'>
<title>Lunch Up the Pillar: A Safe Ascent</title>
<defs>
  <!-- Each item is about 24 wide, and is centered on the origin. -->
  <g id="bread" stroke="#6b4218" stroke-width="1.3" stroke-linecap="round">
    <path d="M-13 5 C-14 -12 14 -12 13 5 Q13 8 9 8 H-9 Q-13 8 -13 5Z" fill="#e5ad5c"/>
    <path d="M-7 1 l3 -5 M-1.5 1 l3 -5 M4 1 l3 -5"/>
  </g>
  <g id="dates" fill="#77304a" stroke="#f6e7d8" stroke-width="0.8">
    <ellipse cx="-6" cy="3" rx="4" ry="7" transform="rotate(22 -6 3)"/>
    <ellipse cx="6" cy="3" rx="4" ry="7" transform="rotate(-22 6 3)"/>
    <ellipse cy="-1" rx="4" ry="7.5"/>
  </g>
  <g id="jar" stroke="#12505e" stroke-width="1.3" stroke-linejoin="round">
    <path d="M3 -9 C12 -11 12 -3 8 -1" fill="none"/>
    <path d="M-5 -13 H5 L3 -7 C12 -3 10 8 4 12 H-4 C-10 8 -12 -3 -3 -7Z" fill="#2f9db3"/>
    <path d="M-7 2 q1.75 -3 3.5 0 t3.5 0 t3.5 0 t3.5 0" fill="none" stroke="#fff"/>
  </g>

  <!-- The basket hangs from the origin. Its contents go between these two parts. -->
  <path id="handle" d="M-33 46 L0 0 L33 46" fill="none" stroke="#5d4630" stroke-width="2.5"
    stroke-linejoin="round"/>
  <g id="wicker" stroke="#5d4630" stroke-linejoin="round" stroke-linecap="round">
    <path d="M-35 46 H35 L27 68 H-27Z" fill="#ddb878" stroke-width="2"/>
    <path d="M-32 54 H32 M-29 61 H29 M-21 46 l5 22 M-7 46 l2 22 M7 46 l-2 22 M21 46 l-5 22"
      fill="none" opacity="0.6"/>
    <path d="M-36 46 H36" stroke-width="4"/>
  </g>

  <marker id="arrowhead" viewBox="0 0 10 10" refX="2" refY="5" markerWidth="3" markerHeight="3"
    orient="auto">
    <path d="M0 0 L10 5 L0 10Z" fill="#d9232e"/>
  </marker>

  <!-- The hermit stands on the origin, with his hands open in prayer. -->
  <g id="hermit" stroke-linecap="round" stroke-linejoin="round">
    <circle cy="-51" r="12" fill="#f6d56f"/>
    <path d="M-14 -32 l-4 -9 M14 -32 l4 -9" stroke="#c48e62" stroke-width="3.6"/>
    <path d="M-6 -41 L-12 -31 L-15 -35 M6 -41 L12 -31 L15 -35" fill="none" stroke="#4a3b35"
      stroke-width="6"/>
    <path d="M-7 -44 H7 L11 0 H-11Z" fill="#4a3b35"/>
    <path d="M-3 -42 H3 L4 0 H-4Z" fill="#8b7763"/>
    <path d="M-8.4 -24 H8.4 M2 -24 l1 9" stroke="#ddb878" stroke-width="1.2"/>
    <path d="M-8 -43 C-9 -54 -6 -58 0 -60 C6 -58 9 -54 8 -43Z" fill="#4a3b35"/>
    <circle cy="-50" r="5.4" fill="#d8a679"/>
    <path d="M-5.3 -49 Q-5 -39 0 -33 Q5 -39 5.3 -49 Q3 -46.5 0 -48 Q-3 -46.5 -5.3 -49Z" fill="#f4f0e6"/>
    <path d="M-3.6 -51.4 q1.2 1 2.4 0 M1.2 -51.4 q1.2 1 2.4 0 M-1.5 -46.2 q1.5 1.1 3 0" fill="none"
      stroke="#4a3b35" stroke-width="0.55"/>
  </g>

  <!-- A scene is 340 by 300, with the ground at 276 and the pulley at (224, 46). -->
  <g id="landscape">
    <rect width="340" height="300" fill="#dcecf3"/>
    <path d="M0 246 Q45 222 100 243 T215 240 T340 232 V300 H0Z" fill="#ecdfc0"/>
    <rect y="276" width="340" height="24" fill="#dbc493"/>
    <path d="M265 80 V36 H218 M265 58 L243 36" fill="none" stroke="#5d4630" stroke-width="4"/>
    <path d="M224 36 v8" stroke="#5d4630" stroke-width="2"/>
    <circle cx="219" cy="46" r="5" fill="#ddb878" stroke="#5d4630" stroke-width="2"/>
    <g fill="#fbf7ec" stroke="#8d8068" stroke-width="1.5" stroke-linejoin="round">
      <path d="M280 100 H304 L306 260 H278Z"/>
      <path d="M286 104 l-1 152 M292 104 v152 M298 104 l1 152" stroke-width="0.6"/>
      <path d="M270 87 H314 Q305 92 305 101 H279 Q279 92 270 87Z"/>
      <path d="M260 80 H322 v7 H260Z M273 260 H311 v8 H273Z M266 268 H318 v9 H266Z"/>
    </g>
    <use href="#hermit" x="295" y="80"/>
  </g>

  <!-- The novice at the rope's end stands on the origin. scene.stet knows where his hands are. -->
  <g id="novice-head">
    <circle r="8" fill="#c48e62"/>
    <path d="M-8 3 A8.5 8.5 0 0 1 5 -7 Q-1 -4 -3 4Z" fill="#33261f"/>
    <path d="M2 -2 q1.3 1 2.6 0 M2.5 3.5 q1.8 0.8 3.4 -0.6" fill="none" stroke="#33261f"
      stroke-width="0.9"/>
  </g>
  <g id="hauling" fill="none" stroke="#c48e62" stroke-width="5.5" stroke-linecap="round"
    stroke-linejoin="round">
    <path d="M-5 -24 L-12 -2 h4 M4 -24 L11 -14 L12 -2 h4"/>
    <path d="M-10 -53 L-2 -54 L8 -25 H-10Z" fill="#2d5c9e" stroke="#2d5c9e"/>
    <path d="M-3 -51 L12 -53 L24 -63 M-6 -49 L4 -39 L18 -48"/>
    <use href="#novice-head" transform="translate(-8 -66) rotate(-15)" stroke="none"/>
  </g>
  <g id="heaving" fill="none" stroke="#c48e62" stroke-width="5.5" stroke-linecap="round"
    stroke-linejoin="round">
    <path d="M-9 -21 L1 -15 L-3 -2 h4 M-2 -22 L11 -15 L20 -2 l4 -2"/>
    <path d="M-28 -42 L-21 -47 L1 -24 L-13 -17Z" fill="#2d5c9e" stroke="#2d5c9e"/>
    <path d="M-21 -44 L14 -46 M-23 -41 L-7 -33 L10 -37"/>
    <use href="#novice-head" transform="translate(-32 -55) rotate(-35)" stroke="none"/>
  </g>
  <g id="holding" fill="none" stroke="#c48e62" stroke-width="5.5" stroke-linecap="round"
    stroke-linejoin="round">
    <path d="M-4 -24 V-2 h4 M4 -24 V-2 h4"/>
    <path d="M-4 -55 H4 L8 -25 H-8Z" fill="#2d5c9e" stroke="#2d5c9e"/>
    <path d="M2 -52 L11 -46 L21 -54 M-1 -51 L4 -39 L17 -44"/>
    <use href="#novice-head" transform="translate(0 -68) rotate(-8)" stroke="none"/>
  </g>
  <g id="slipping" fill="none" stroke="#c48e62" stroke-width="5.5" stroke-linecap="round"
    stroke-linejoin="round">
    <path d="M-3 -24 L-9 -13 L-17 -4 l3 2 M5 -24 L8 -2 h4"/>
    <path d="M3 -55 L11 -53 L9 -25 L-8 -26Z" fill="#2d5c9e" stroke="#2d5c9e"/>
    <path d="M9 -52 L22 -60 L30 -75 M6 -50 L18 -47 L25 -62"/>
    <use href="#novice-head" transform="translate(7 -67) rotate(-20)" stroke="none"/>
  </g>

  <!-- What a spill leaves on the ground. -->
  <g id="spilled-jar" stroke="#12505e" stroke-linejoin="round">
    <ellipse cy="3" rx="22" ry="4.5" fill="#8fd0e0" stroke="none"/>
    <path d="M-14 2 q-2 -9 4 -12 l2 5 l4 -1 l-1 8Z M2 3 l4 -8 l5 7Z M14 1 l5 -3 l1 5Z" fill="#2f9db3"/>
  </g>
  <g id="spilled-dates" fill="#77304a">
    <ellipse cx="-11" cy="3" rx="4" ry="2.3"/><ellipse cx="-1" cy="7" rx="4" ry="2.3"/>
    <ellipse cx="2" rx="4" ry="2.3"/><ellipse cx="12" cy="5" rx="4" ry="2.3"/>
  </g>
  <g id="spilled-bread">
    <use href="#bread" transform="scale(0.7)"/>
    <path d="M10 -3 l4 -2 q4 -5 7 1 l9 -2 l-5 5 q-5 7 -11 -1Z M19 2 v4" fill="#6b5a4a" stroke="#6b5a4a"/>
  </g>
</defs>

<rect width='1500' height='1814' fill='#f4f0e6'/>
<rect width='1500' height='104'/>
<rect y='104' width='1500' height='8' fill='#d9232e'/>
<g fill='#fff'>
  <text x='40' y='68' font-size='44' font-weight='bold'>LUNCH UP THE PILLAR</text>
  <g text-anchor='end' transform='translate(1460 0)'>
    <text y='42' font-size='15' letter-spacing='3'>FOR YOUR SAFETY AND HIS LUNCH</text>
    <text y='76' font-size='28' font-weight='bold'>A Safe Ascent</text>
  </g>
</g>
<g transform='translate(62 160)'>
  <circle r='22' fill='#fff' stroke='#1d2c47' stroke-width='1.5'/><text y='9' text-anchor='middle' font-family='DejaVu Sans Mono, Menlo, monospace'
  font-size='25' font-weight='bold'>/</text>
  <text x='31' y='-3' font-size='17' font-weight='bold'>haul</text>
  <text x='31' y='15' font-size='13' fill='#66738a'>up 1 cubit</text>
</g><g transform='translate(242 160)'>
  <circle r='22' fill='#fff' stroke='#1d2c47' stroke-width='1.5'/><text y='9' text-anchor='middle' font-family='DejaVu Sans Mono, Menlo, monospace'
  font-size='25' font-weight='bold'>^</text>
  <text x='31' y='-3' font-size='17' font-weight='bold'>heave</text>
  <text x='31' y='15' font-size='13' fill='#66738a'>up 2, with a jolt</text>
</g><g transform='translate(422 160)'>
  <circle r='22' fill='#fff' stroke='#1d2c47' stroke-width='1.5'/><text y='9' text-anchor='middle' font-family='DejaVu Sans Mono, Menlo, monospace'
  font-size='25' font-weight='bold'>.</text>
  <text x='31' y='-3' font-size='17' font-weight='bold'>hold</text>
  <text x='31' y='15' font-size='13' fill='#66738a'>wait a beat</text>
</g><g transform='translate(602 160)'>
  <circle r='22' fill='#fff' stroke='#1d2c47' stroke-width='1.5'/><text y='9' text-anchor='middle' font-family='DejaVu Sans Mono, Menlo, monospace'
  font-size='25' font-weight='bold'>,</text>
  <text x='31' y='-3' font-size='17' font-weight='bold'>half hold</text>
  <text x='31' y='15' font-size='13' fill='#66738a'>to syncopate</text>
</g><g transform='translate(782 160)'>
  <circle r='22' fill='#fff' stroke='#1d2c47' stroke-width='1.5'/><text y='9' text-anchor='middle' font-family='DejaVu Sans Mono, Menlo, monospace'
  font-size='25' font-weight='bold'>v</text>
  <text x='31' y='-3' font-size='17' font-weight='bold'>slip</text>
  <text x='31' y='15' font-size='13' fill='#66738a'>down 1, calmer</text>
</g><g transform='translate(962 160)'>
  <circle r='22' fill='#fff' stroke='#1d2c47' stroke-width='1.5'/><g opacity='1'><g transform='translate(0 0) rotate(0) scale(1.15)'><use href='#bread'/></g></g>
  <text x='31' y='-3' font-size='17' font-weight='bold'>bread</text>
  <text x='31' y='15' font-size='13' fill='#66738a'>spills past 65°</text>
</g><g transform='translate(1142 160)'>
  <circle r='22' fill='#fff' stroke='#1d2c47' stroke-width='1.5'/><g opacity='1'><g transform='translate(0 0) rotate(0) scale(1.15)'><use href='#dates'/></g></g>
  <text x='31' y='-3' font-size='17' font-weight='bold'>dates</text>
  <text x='31' y='15' font-size='13' fill='#66738a'>spills past 40°</text>
</g><g transform='translate(1322 160)'>
  <circle r='22' fill='#fff' stroke='#1d2c47' stroke-width='1.5'/><g opacity='1'><g transform='translate(0 0) rotate(0) scale(1.15)'><use href='#jar'/></g></g>
  <text x='31' y='-3' font-size='17' font-weight='bold'>jar</text>
  <text x='31' y='15' font-size='13' fill='#66738a'>spills past 20°</text>
</g>
<text x='40' y='218' font-size='17'>Pulls that match the swing widen it, and a number in
  <tspan fill='#d9232e' font-weight='bold'>red</tspan> means wider. Near the top the basket swings once a beat,
  so syncopate. Keep the red arrows on the green.</text>
<text x='40' y='243' font-size='17'>The dots are the knocks that you hear. In the event of a
  spill, the dots will end at a cross, and a red ring will appear around the pull to blame.</text>
<g class='panel' transform='translate(40 268)'>
  <rect width='340' height='482' fill='#fff'/>
  <use href='#landscape'/>
<g transform='translate(96 282)'>
  <path d='M119 -238 L18 -48 Q14 4 38 2
    c16 -2 16 -8 2 -7 s-12 8 6 9' fill='none' stroke='#5d4630' stroke-width='1.8'/>
  <use href='#hauling'/><path d='M53 -92 L38 -56' fill='none' stroke='#d9232e' stroke-width='4' marker-end='url(#arrowhead)'/>
</g><path d='M224 46 V286' stroke='#66738a' stroke-dasharray='2 4' opacity='0.6'/>

<g transform='translate(224 46) rotate(1.0)'>
  <path d='M0 0 V193' stroke='#5d4630' stroke-width='1.8'/>
  <g transform='translate(0 193) scale(0.48)'><use href='#handle'/><g transform='translate(-17 39) rotate(0) scale(1)'><use href='#bread'/></g><g transform='translate(19 39) rotate(0) scale(0.9)'><use href='#dates'/></g><g transform='translate(3 33) rotate(0) scale(1.15)'><use href='#jar'/></g><use href='#wicker'/></g>
</g><g transform='translate(88 102)'>
  <circle r='68' fill='#fff'/><path d='M-18.5 50.7 A54 54 0 0 0 18.5 50.7' fill='none' stroke='#a9dbb0' stroke-width='15'/>
  <g transform='rotate(1)'>
    <path d='M0 -68 V-34' stroke='#5d4630' stroke-width='3'/>
    <g transform='translate(0 -34)'><use href='#handle'/><g transform='translate(-17 39) rotate(0) scale(1)'><use href='#bread'/></g><g transform='translate(19 39) rotate(0) scale(0.9)'><use href='#dates'/></g><g transform='translate(3 33) rotate(0) scale(1.15)'><use href='#jar'/></g><use href='#wicker'/></g>
  </g>
  <path d='M0.0 54.0 A54 54 0 0 0 0.9 54.0' fill='none' stroke='#d9232e' stroke-width='4' marker-end='url(#arrowhead)'/><path d='M0.0 54.0 A54 54 0 0 1 -0.9 54.0' fill='none' stroke='#d9232e' stroke-width='4' marker-end='url(#arrowhead)'/>
  <circle r='68' fill='none' stroke='#1d2c47' stroke-width='2.5'/>
  <text y='87' text-anchor='middle' font-size='17' font-weight='bold'
    fill='#1d2c47'>1°</text>
</g>
<text x='14' y='325' font-size='17' font-weight='bold'
  fill='#1d2c47'>Haul hand over hand.</text>
<text x='14' y='344' font-size='13' fill='#66738a'>1 cubit up. A swing takes 4 beats.</text>
  <g transform='translate(0 354)'><g text-anchor='middle'><path d='M46 64 V121' stroke='#c5ccd8'/><path d='M118 64 V121' stroke='#c5ccd8'/><path d='M190 64 V121' stroke='#c5ccd8'/><path d='M262 64 V121' stroke='#c5ccd8'/><g transform='translate(20 74) rotate(0) scale(0.68)'><use href='#bread'/></g><path d='M36 74 H332' stroke='#b97a24' opacity='0.45'/><g transform='translate(20 93) rotate(0) scale(0.68)'><use href='#dates'/></g><path d='M36 93 H332' stroke='#77304a' opacity='0.45'/><g transform='translate(20 112) rotate(0) scale(0.68)'><use href='#jar'/></g><path d='M36 112 H332' stroke='#1d869c' opacity='0.45'/><text class='mark' x='46' y='28' font-family='DejaVu Sans Mono, Menlo, monospace'
  font-size='25' font-weight='bold' fill='#1d2c47'>/</text><text x='46' y='54' font-size='12' font-weight='bold' fill='#d9232e'>1°</text><circle class='knock bread' cx='46' cy='74' r='4' fill='#b97a24'/><circle class='knock dates' cx='82' cy='93' r='4' fill='#77304a'/><text class='mark' x='118' y='28' font-family='DejaVu Sans Mono, Menlo, monospace'
  font-size='25' font-weight='bold' fill='#1d2c47'>.</text><circle class='knock jar' cx='118' cy='112' r='4' fill='#1d869c'/><circle class='knock dates' cx='154' cy='93' r='4' fill='#77304a'/><text class='mark' x='190' y='28' font-family='DejaVu Sans Mono, Menlo, monospace'
  font-size='25' font-weight='bold' fill='#1d2c47'>/</text><text x='190' y='54' font-size='12' font-weight='bold' fill='#66738a'>0°</text><circle class='knock bread' cx='190' cy='74' r='4' fill='#b97a24'/><text class='mark' x='262' y='28' font-family='DejaVu Sans Mono, Menlo, monospace'
  font-size='25' font-weight='bold' fill='#1d2c47'>.</text><circle class='knock dates' cx='262' cy='93' r='4' fill='#77304a'/><circle class='knock jar' cx='298' cy='112' r='4' fill='#1d869c'/></g></g>
  <rect width='340' height='482' rx='3' fill='none' stroke='#1d2c47'
    stroke-width='2'/>
  <path d='M0 0 h44 v26 a10 10 0 0 1 -10 10 h-34Z' fill='#1d2c47'/>
  <text class='number' x='22' y='26' text-anchor='middle' font-size='22'
    font-weight='bold' fill='#fff'>1</text>
</g>
<g class='panel' transform='translate(400 268)'>
  <rect width='340' height='482' fill='#fff'/>
  <use href='#landscape'/>
<g transform='translate(96 282)'>
  <path d='M119 -238 L18 -48 Q14 4 38 2
    c16 -2 16 -8 2 -7 s-12 8 6 9' fill='none' stroke='#5d4630' stroke-width='1.8'/>
  <use href='#hauling'/><path d='M53 -92 L38 -56' fill='none' stroke='#d9232e' stroke-width='4' marker-end='url(#arrowhead)'/>
</g><path d='M224 46 V272' stroke='#66738a' stroke-dasharray='2 4' opacity='0.6'/>

<g transform='translate(224 46) rotate(2.0)'>
  <path d='M0 0 V179' stroke='#5d4630' stroke-width='1.8'/>
  <g transform='translate(0 179) scale(0.48)'><use href='#handle'/><g transform='translate(-17 39) rotate(0) scale(1)'><use href='#bread'/></g><g transform='translate(19 39) rotate(0) scale(0.9)'><use href='#dates'/></g><g transform='translate(3 33) rotate(0) scale(1.15)'><use href='#jar'/></g><use href='#wicker'/></g>
</g><g transform='translate(88 102)'>
  <circle r='68' fill='#fff'/><path d='M-18.5 50.7 A54 54 0 0 0 18.5 50.7' fill='none' stroke='#a9dbb0' stroke-width='15'/>
  <g transform='rotate(2)'>
    <path d='M0 -68 V-34' stroke='#5d4630' stroke-width='3'/>
    <g transform='translate(0 -34)'><use href='#handle'/><g transform='translate(-17 39) rotate(0) scale(1)'><use href='#bread'/></g><g transform='translate(19 39) rotate(0) scale(0.9)'><use href='#dates'/></g><g transform='translate(3 33) rotate(0) scale(1.15)'><use href='#jar'/></g><use href='#wicker'/></g>
  </g>
  <path d='M0.0 54.0 A54 54 0 0 0 0.9 54.0' fill='none' stroke='#d9232e' stroke-width='4' marker-end='url(#arrowhead)'/><path d='M0.0 54.0 A54 54 0 0 1 -0.9 54.0' fill='none' stroke='#d9232e' stroke-width='4' marker-end='url(#arrowhead)'/>
  <circle r='68' fill='none' stroke='#1d2c47' stroke-width='2.5'/>
  <text y='87' text-anchor='middle' font-size='17' font-weight='bold'
    fill='#1d2c47'>2°</text>
</g>
<text x='14' y='325' font-size='17' font-weight='bold'
  fill='#1d2c47'>Haul hand over hand.</text>
<text x='14' y='344' font-size='13' fill='#66738a'>4 cubits up. A swing takes 4 beats.</text>
  <g transform='translate(0 354)'><g text-anchor='middle'><path d='M46 64 V121' stroke='#c5ccd8'/><path d='M118 64 V121' stroke='#c5ccd8'/><path d='M190 64 V121' stroke='#c5ccd8'/><path d='M262 64 V121' stroke='#c5ccd8'/><g transform='translate(20 74) rotate(0) scale(0.68)'><use href='#bread'/></g><path d='M36 74 H332' stroke='#b97a24' opacity='0.45'/><g transform='translate(20 93) rotate(0) scale(0.68)'><use href='#dates'/></g><path d='M36 93 H332' stroke='#77304a' opacity='0.45'/><g transform='translate(20 112) rotate(0) scale(0.68)'><use href='#jar'/></g><path d='M36 112 H332' stroke='#1d869c' opacity='0.45'/><text class='mark' x='46' y='28' font-family='DejaVu Sans Mono, Menlo, monospace'
  font-size='25' font-weight='bold' fill='#1d2c47'>/</text><text x='46' y='54' font-size='12' font-weight='bold' fill='#d9232e'>1°</text><circle class='knock bread' cx='46' cy='74' r='4' fill='#b97a24'/><circle class='knock dates' cx='82' cy='93' r='4' fill='#77304a'/><text class='mark' x='118' y='28' font-family='DejaVu Sans Mono, Menlo, monospace'
  font-size='25' font-weight='bold' fill='#1d2c47'>/</text><text x='118' y='54' font-size='12' font-weight='bold' fill='#d9232e'>2°</text><circle class='knock jar' cx='118' cy='112' r='4' fill='#1d869c'/><circle class='knock dates' cx='154' cy='93' r='4' fill='#77304a'/><text class='mark' x='190' y='28' font-family='DejaVu Sans Mono, Menlo, monospace'
  font-size='25' font-weight='bold' fill='#1d2c47'>^</text><text x='190' y='54' font-size='12' font-weight='bold' fill='#66738a'>1°</text><circle class='knock bread' cx='190' cy='74' r='4' fill='#b97a24'/><text class='mark' x='262' y='28' font-family='DejaVu Sans Mono, Menlo, monospace'
  font-size='25' font-weight='bold' fill='#1d2c47'>.</text><circle class='knock dates' cx='262' cy='93' r='4' fill='#77304a'/><circle class='knock jar' cx='298' cy='112' r='4' fill='#1d869c'/></g></g>
  <rect width='340' height='482' rx='3' fill='none' stroke='#1d2c47'
    stroke-width='2'/>
  <path d='M0 0 h44 v26 a10 10 0 0 1 -10 10 h-34Z' fill='#1d2c47'/>
  <text class='number' x='22' y='26' text-anchor='middle' font-size='22'
    font-weight='bold' fill='#fff'>2</text>
</g>
<g class='panel' transform='translate(760 268)'>
  <rect width='340' height='482' fill='#fff'/>
  <use href='#landscape'/>
<g transform='translate(96 282)'>
  <path d='M119 -238 L10 -37 Q6 4 38 2
    c16 -2 16 -8 2 -7 s-12 8 6 9' fill='none' stroke='#5d4630' stroke-width='1.8'/>
  <use href='#heaving'/><path d='M53 -96 L30 -44' fill='none' stroke='#d9232e' stroke-width='4' marker-end='url(#arrowhead)'/><path d='M67 -90 L44 -38' fill='none' stroke='#d9232e' stroke-width='4' marker-end='url(#arrowhead)'/>
</g><path d='M224 46 V245' stroke='#66738a' stroke-dasharray='2 4' opacity='0.6'/>

<g transform='translate(224 46) rotate(2.0)'>
  <path d='M0 0 V152' stroke='#5d4630' stroke-width='1.8'/>
  <g transform='translate(0 152) scale(0.48)'><use href='#handle'/><g transform='translate(-17 39) rotate(0) scale(1)'><use href='#bread'/></g><g transform='translate(19 39) rotate(0) scale(0.9)'><use href='#dates'/></g><g transform='translate(3 33) rotate(0) scale(1.15)'><use href='#jar'/></g><use href='#wicker'/></g>
</g><g transform='translate(88 102)'>
  <circle r='68' fill='#fff'/><path d='M-18.5 50.7 A54 54 0 0 0 18.5 50.7' fill='none' stroke='#a9dbb0' stroke-width='15'/>
  <g transform='rotate(2)'>
    <path d='M0 -68 V-34' stroke='#5d4630' stroke-width='3'/>
    <g transform='translate(0 -34)'><use href='#handle'/><g transform='translate(-17 39) rotate(0) scale(1)'><use href='#bread'/></g><g transform='translate(19 39) rotate(0) scale(0.9)'><use href='#dates'/></g><g transform='translate(3 33) rotate(0) scale(1.15)'><use href='#jar'/></g><use href='#wicker'/></g>
  </g>
  <path d='M0.0 54.0 A54 54 0 0 0 0.9 54.0' fill='none' stroke='#d9232e' stroke-width='4' marker-end='url(#arrowhead)'/><path d='M0.0 54.0 A54 54 0 0 1 -0.9 54.0' fill='none' stroke='#d9232e' stroke-width='4' marker-end='url(#arrowhead)'/>
  <circle r='68' fill='none' stroke='#1d2c47' stroke-width='2.5'/>
  <text y='87' text-anchor='middle' font-size='17' font-weight='bold'
    fill='#1d2c47'>2°</text>
</g>
<text x='14' y='325' font-size='17' font-weight='bold'
  fill='#1d2c47'>Expect a quicker swing.</text>
<text x='14' y='344' font-size='13' fill='#66738a'>10 cubits up. A swing takes 4 beats.</text>
  <g transform='translate(0 354)'><g text-anchor='middle'><path d='M46 64 V121' stroke='#c5ccd8'/><path d='M118 64 V121' stroke='#c5ccd8'/><path d='M190 64 V121' stroke='#c5ccd8'/><path d='M262 64 V121' stroke='#c5ccd8'/><g transform='translate(20 74) rotate(0) scale(0.68)'><use href='#bread'/></g><path d='M36 74 H332' stroke='#b97a24' opacity='0.45'/><g transform='translate(20 93) rotate(0) scale(0.68)'><use href='#dates'/></g><path d='M36 93 H332' stroke='#77304a' opacity='0.45'/><g transform='translate(20 112) rotate(0) scale(0.68)'><use href='#jar'/></g><path d='M36 112 H332' stroke='#1d869c' opacity='0.45'/><text class='mark' x='46' y='28' font-family='DejaVu Sans Mono, Menlo, monospace'
  font-size='25' font-weight='bold' fill='#1d2c47'>/</text><text x='46' y='54' font-size='12' font-weight='bold' fill='#66738a'>0°</text><circle class='knock bread' cx='46' cy='74' r='4' fill='#b97a24'/><circle class='knock dates' cx='82' cy='93' r='4' fill='#77304a'/><text class='mark' x='118' y='28' font-family='DejaVu Sans Mono, Menlo, monospace'
  font-size='25' font-weight='bold' fill='#1d2c47'>/</text><text x='118' y='54' font-size='12' font-weight='bold' fill='#d9232e'>1°</text><circle class='knock jar' cx='118' cy='112' r='4' fill='#1d869c'/><circle class='knock dates' cx='154' cy='93' r='4' fill='#77304a'/><text class='mark' x='190' y='28' font-family='DejaVu Sans Mono, Menlo, monospace'
  font-size='25' font-weight='bold' fill='#1d2c47'>^</text><text x='190' y='54' font-size='12' font-weight='bold' fill='#d9232e'>2°</text><circle class='knock bread' cx='190' cy='74' r='4' fill='#b97a24'/><text class='mark' x='262' y='28' font-family='DejaVu Sans Mono, Menlo, monospace'
  font-size='25' font-weight='bold' fill='#1d2c47'>.</text><circle class='knock dates' cx='262' cy='93' r='4' fill='#77304a'/><circle class='knock jar' cx='298' cy='112' r='4' fill='#1d869c'/></g></g>
  <rect width='340' height='482' rx='3' fill='none' stroke='#1d2c47'
    stroke-width='2'/>
  <path d='M0 0 h44 v26 a10 10 0 0 1 -10 10 h-34Z' fill='#1d2c47'/>
  <text class='number' x='22' y='26' text-anchor='middle' font-size='22'
    font-weight='bold' fill='#fff'>3</text>
</g>
<g class='panel' transform='translate(1120 268)'>
  <rect width='340' height='482' fill='#fff'/>
  <use href='#landscape'/>
<g transform='translate(96 282)'>
  <path d='M119 -238 L18 -48 Q14 4 38 2
    c16 -2 16 -8 2 -7 s-12 8 6 9' fill='none' stroke='#5d4630' stroke-width='1.8'/>
  <use href='#hauling'/><path d='M53 -92 L38 -56' fill='none' stroke='#d9232e' stroke-width='4' marker-end='url(#arrowhead)'/>
</g><path d='M224 46 V226' stroke='#66738a' stroke-dasharray='2 4' opacity='0.6'/>

<g transform='translate(224 46) rotate(1.0)'>
  <path d='M0 0 V133' stroke='#5d4630' stroke-width='1.8'/>
  <g transform='translate(0 133) scale(0.48)'><use href='#handle'/><g transform='translate(-17 39) rotate(0) scale(1)'><use href='#bread'/></g><g transform='translate(19 39) rotate(0) scale(0.9)'><use href='#dates'/></g><g transform='translate(3 33) rotate(0) scale(1.15)'><use href='#jar'/></g><use href='#wicker'/></g>
</g><g transform='translate(88 102)'>
  <circle r='68' fill='#fff'/><path d='M-18.5 50.7 A54 54 0 0 0 18.5 50.7' fill='none' stroke='#a9dbb0' stroke-width='15'/>
  <g transform='rotate(1)'>
    <path d='M0 -68 V-34' stroke='#5d4630' stroke-width='3'/>
    <g transform='translate(0 -34)'><use href='#handle'/><g transform='translate(-17 39) rotate(0) scale(1)'><use href='#bread'/></g><g transform='translate(19 39) rotate(0) scale(0.9)'><use href='#dates'/></g><g transform='translate(3 33) rotate(0) scale(1.15)'><use href='#jar'/></g><use href='#wicker'/></g>
  </g>
  <path d='M0.0 54.0 A54 54 0 0 0 0.9 54.0' fill='none' stroke='#d9232e' stroke-width='4' marker-end='url(#arrowhead)'/><path d='M0.0 54.0 A54 54 0 0 1 -0.9 54.0' fill='none' stroke='#d9232e' stroke-width='4' marker-end='url(#arrowhead)'/>
  <circle r='68' fill='none' stroke='#1d2c47' stroke-width='2.5'/>
  <text y='87' text-anchor='middle' font-size='17' font-weight='bold'
    fill='#1d2c47'>1°</text>
</g>
<text x='14' y='325' font-size='17' font-weight='bold'
  fill='#1d2c47'>Haul hand over hand.</text>
<text x='14' y='344' font-size='13' fill='#66738a'>14 cubits up. A swing takes 3 beats.</text>
  <g transform='translate(0 354)'><g text-anchor='middle'><path d='M46 64 V121' stroke='#c5ccd8'/><path d='M118 64 V121' stroke='#c5ccd8'/><path d='M190 64 V121' stroke='#c5ccd8'/><path d='M262 64 V121' stroke='#c5ccd8'/><g transform='translate(20 74) rotate(0) scale(0.68)'><use href='#bread'/></g><path d='M36 74 H332' stroke='#b97a24' opacity='0.45'/><g transform='translate(20 93) rotate(0) scale(0.68)'><use href='#dates'/></g><path d='M36 93 H332' stroke='#77304a' opacity='0.45'/><g transform='translate(20 112) rotate(0) scale(0.68)'><use href='#jar'/></g><path d='M36 112 H332' stroke='#1d869c' opacity='0.45'/><text class='mark' x='46' y='28' font-family='DejaVu Sans Mono, Menlo, monospace'
  font-size='25' font-weight='bold' fill='#1d2c47'>^</text><text x='46' y='54' font-size='12' font-weight='bold' fill='#66738a'>1°</text><circle class='knock bread' cx='46' cy='74' r='4' fill='#b97a24'/><circle class='knock dates' cx='73' cy='93' r='4' fill='#77304a'/><circle class='knock jar' cx='100' cy='112' r='4' fill='#1d869c'/><text class='mark' x='118' y='28' font-family='DejaVu Sans Mono, Menlo, monospace'
  font-size='25' font-weight='bold' fill='#1d2c47'>.</text><circle class='knock dates' cx='127' cy='93' r='4' fill='#77304a'/><circle class='knock bread' cx='154' cy='74' r='4' fill='#b97a24'/><text class='mark' x='190' y='28' font-family='DejaVu Sans Mono, Menlo, monospace'
  font-size='25' font-weight='bold' fill='#1d2c47'>/</text><text x='190' y='54' font-size='12' font-weight='bold' fill='#66738a'>0°</text><circle class='knock dates' cx='208' cy='93' r='4' fill='#77304a'/><circle class='knock jar' cx='235' cy='112' r='4' fill='#1d869c'/><text class='mark' x='262' y='28' font-family='DejaVu Sans Mono, Menlo, monospace'
  font-size='25' font-weight='bold' fill='#1d2c47'>/</text><text x='262' y='54' font-size='12' font-weight='bold' fill='#d9232e'>1°</text><circle class='knock bread' cx='262' cy='74' r='4' fill='#b97a24'/><circle class='knock dates' cx='289' cy='93' r='4' fill='#77304a'/><circle class='knock jar' cx='316' cy='112' r='4' fill='#1d869c'/></g></g>
  <rect width='340' height='482' rx='3' fill='none' stroke='#1d2c47'
    stroke-width='2'/>
  <path d='M0 0 h44 v26 a10 10 0 0 1 -10 10 h-34Z' fill='#1d2c47'/>
  <text class='number' x='22' y='26' text-anchor='middle' font-size='22'
    font-weight='bold' fill='#fff'>4</text>
</g>
<g class='panel' transform='translate(40 770)'>
  <rect width='340' height='482' fill='#fff'/>
  <use href='#landscape'/>
<g transform='translate(96 282)'>
  <path d='M119 -238 L10 -37 Q6 4 38 2
    c16 -2 16 -8 2 -7 s-12 8 6 9' fill='none' stroke='#5d4630' stroke-width='1.8'/>
  <use href='#heaving'/><path d='M53 -96 L30 -44' fill='none' stroke='#d9232e' stroke-width='4' marker-end='url(#arrowhead)'/><path d='M67 -90 L44 -38' fill='none' stroke='#d9232e' stroke-width='4' marker-end='url(#arrowhead)'/>
</g><path d='M224 46 V208' stroke='#66738a' stroke-dasharray='2 4' opacity='0.6'/>

<g transform='translate(224 46) rotate(6.0)'>
  <path d='M0 0 V115' stroke='#5d4630' stroke-width='1.8'/>
  <g transform='translate(0 115) scale(0.48)'><use href='#handle'/><g transform='translate(-17 39) rotate(0) scale(1)'><use href='#bread'/></g><g transform='translate(19 39) rotate(0) scale(0.9)'><use href='#dates'/></g><g transform='translate(3 33) rotate(0) scale(1.15)'><use href='#jar'/></g><use href='#wicker'/></g>
</g><g transform='translate(88 102)'>
  <circle r='68' fill='#fff'/><path d='M-18.5 50.7 A54 54 0 0 0 18.5 50.7' fill='none' stroke='#a9dbb0' stroke-width='15'/>
  <g transform='rotate(6)'>
    <path d='M0 -68 V-34' stroke='#5d4630' stroke-width='3'/>
    <g transform='translate(0 -34)'><use href='#handle'/><g transform='translate(-17 39) rotate(0) scale(1)'><use href='#bread'/></g><g transform='translate(19 39) rotate(0) scale(0.9)'><use href='#dates'/></g><g transform='translate(3 33) rotate(0) scale(1.15)'><use href='#jar'/></g><use href='#wicker'/></g>
  </g>
  <path d='M0.0 54.0 A54 54 0 0 0 2.8 53.9' fill='none' stroke='#d9232e' stroke-width='4' marker-end='url(#arrowhead)'/><path d='M0.0 54.0 A54 54 0 0 1 -2.8 53.9' fill='none' stroke='#d9232e' stroke-width='4' marker-end='url(#arrowhead)'/>
  <circle r='68' fill='none' stroke='#1d2c47' stroke-width='2.5'/>
  <text y='87' text-anchor='middle' font-size='17' font-weight='bold'
    fill='#1d2c47'>6°</text>
</g>
<text x='14' y='325' font-size='17' font-weight='bold'
  fill='#1d2c47'>Heave with a straight back.</text>
<text x='14' y='344' font-size='13' fill='#66738a'>18 cubits up. A swing takes 3 beats.</text>
  <g transform='translate(0 354)'><g text-anchor='middle'><path d='M46 64 V121' stroke='#c5ccd8'/><path d='M118 64 V121' stroke='#c5ccd8'/><path d='M190 64 V121' stroke='#c5ccd8'/><path d='M262 64 V121' stroke='#c5ccd8'/><g transform='translate(20 74) rotate(0) scale(0.68)'><use href='#bread'/></g><path d='M36 74 H332' stroke='#b97a24' opacity='0.45'/><g transform='translate(20 93) rotate(0) scale(0.68)'><use href='#dates'/></g><path d='M36 93 H332' stroke='#77304a' opacity='0.45'/><g transform='translate(20 112) rotate(0) scale(0.68)'><use href='#jar'/></g><path d='M36 112 H332' stroke='#1d869c' opacity='0.45'/><text class='mark' x='46' y='28' font-family='DejaVu Sans Mono, Menlo, monospace'
  font-size='25' font-weight='bold' fill='#1d2c47'>/</text><text x='46' y='54' font-size='12' font-weight='bold' fill='#d9232e'>2°</text><circle class='knock dates' cx='55' cy='93' r='4' fill='#77304a'/><circle class='knock bread' cx='82' cy='74' r='4' fill='#b97a24'/><text class='mark' x='118' y='28' font-family='DejaVu Sans Mono, Menlo, monospace'
  font-size='25' font-weight='bold' fill='#1d2c47'>.</text><circle class='knock dates' cx='136' cy='93' r='4' fill='#77304a'/><circle class='knock jar' cx='163' cy='112' r='4' fill='#1d869c'/><text class='mark' x='190' y='28' font-family='DejaVu Sans Mono, Menlo, monospace'
  font-size='25' font-weight='bold' fill='#1d2c47'>/</text><text x='190' y='54' font-size='12' font-weight='bold' fill='#d9232e'>3°</text><circle class='knock bread' cx='190' cy='74' r='4' fill='#b97a24'/><circle class='knock dates' cx='217' cy='93' r='4' fill='#77304a'/><circle class='knock jar' cx='244' cy='112' r='4' fill='#1d869c'/><text class='mark' x='262' y='28' font-family='DejaVu Sans Mono, Menlo, monospace'
  font-size='25' font-weight='bold' fill='#1d2c47'>^</text><text x='262' y='54' font-size='12' font-weight='bold' fill='#d9232e'>6°</text><circle class='knock dates' cx='271' cy='93' r='4' fill='#77304a'/><circle class='knock bread' cx='298' cy='74' r='4' fill='#b97a24'/></g></g>
  <rect width='340' height='482' rx='3' fill='none' stroke='#1d2c47'
    stroke-width='2'/>
  <path d='M0 0 h44 v26 a10 10 0 0 1 -10 10 h-34Z' fill='#1d2c47'/>
  <text class='number' x='22' y='26' text-anchor='middle' font-size='22'
    font-weight='bold' fill='#fff'>5</text>
</g>
<g class='panel' transform='translate(400 770)'>
  <rect width='340' height='482' fill='#fff'/>
  <use href='#landscape'/>
<g transform='translate(96 282)'>
  <path d='M119 -238 L18 -48 Q14 4 38 2
    c16 -2 16 -8 2 -7 s-12 8 6 9' fill='none' stroke='#5d4630' stroke-width='1.8'/>
  <use href='#hauling'/><path d='M53 -92 L38 -56' fill='none' stroke='#d9232e' stroke-width='4' marker-end='url(#arrowhead)'/>
</g><path d='M224 46 V189' stroke='#66738a' stroke-dasharray='2 4' opacity='0.6'/>

<g transform='translate(224 46) rotate(3.0)'>
  <path d='M0 0 V96' stroke='#5d4630' stroke-width='1.8'/>
  <g transform='translate(0 96) scale(0.48)'><use href='#handle'/><g transform='translate(-17 39) rotate(0) scale(1)'><use href='#bread'/></g><g transform='translate(19 39) rotate(0) scale(0.9)'><use href='#dates'/></g><g transform='translate(3 33) rotate(0) scale(1.15)'><use href='#jar'/></g><use href='#wicker'/></g>
</g><g transform='translate(88 102)'>
  <circle r='68' fill='#fff'/><path d='M-18.5 50.7 A54 54 0 0 0 18.5 50.7' fill='none' stroke='#a9dbb0' stroke-width='15'/>
  <g transform='rotate(3)'>
    <path d='M0 -68 V-34' stroke='#5d4630' stroke-width='3'/>
    <g transform='translate(0 -34)'><use href='#handle'/><g transform='translate(-17 39) rotate(0) scale(1)'><use href='#bread'/></g><g transform='translate(19 39) rotate(0) scale(0.9)'><use href='#dates'/></g><g transform='translate(3 33) rotate(0) scale(1.15)'><use href='#jar'/></g><use href='#wicker'/></g>
  </g>
  <path d='M0.0 54.0 A54 54 0 0 0 1.9 54.0' fill='none' stroke='#d9232e' stroke-width='4' marker-end='url(#arrowhead)'/><path d='M0.0 54.0 A54 54 0 0 1 -1.9 54.0' fill='none' stroke='#d9232e' stroke-width='4' marker-end='url(#arrowhead)'/>
  <circle r='68' fill='none' stroke='#1d2c47' stroke-width='2.5'/>
  <text y='87' text-anchor='middle' font-size='17' font-weight='bold'
    fill='#1d2c47'>3°</text>
</g>
<text x='14' y='325' font-size='17' font-weight='bold'
  fill='#1d2c47'>The swing is quicker now.</text>
<text x='14' y='344' font-size='13' fill='#66738a'>22 cubits up. A swing takes 2 beats.</text>
  <g transform='translate(0 354)'><g text-anchor='middle'><path d='M46 64 V121' stroke='#c5ccd8'/><path d='M118 64 V121' stroke='#c5ccd8'/><path d='M190 64 V121' stroke='#c5ccd8'/><path d='M262 64 V121' stroke='#c5ccd8'/><g transform='translate(20 74) rotate(0) scale(0.68)'><use href='#bread'/></g><path d='M36 74 H332' stroke='#b97a24' opacity='0.45'/><g transform='translate(20 93) rotate(0) scale(0.68)'><use href='#dates'/></g><path d='M36 93 H332' stroke='#77304a' opacity='0.45'/><g transform='translate(20 112) rotate(0) scale(0.68)'><use href='#jar'/></g><path d='M36 112 H332' stroke='#1d869c' opacity='0.45'/><text class='mark' x='46' y='28' font-family='DejaVu Sans Mono, Menlo, monospace'
  font-size='25' font-weight='bold' fill='#1d2c47'>^</text><text x='46' y='54' font-size='12' font-weight='bold' fill='#66738a'>3°</text><circle class='knock dates' cx='64' cy='93' r='4' fill='#77304a'/><circle class='knock jar' cx='91' cy='112' r='4' fill='#1d869c'/><text class='mark' x='118' y='28' font-family='DejaVu Sans Mono, Menlo, monospace'
  font-size='25' font-weight='bold' fill='#1d2c47'>.</text><circle class='knock bread' cx='118' cy='74' r='4' fill='#b97a24'/><circle class='knock dates' cx='136' cy='93' r='4' fill='#77304a'/><circle class='knock jar' cx='154' cy='112' r='4' fill='#1d869c'/><circle class='knock dates' cx='172' cy='93' r='4' fill='#77304a'/><text class='mark' x='190' y='28' font-family='DejaVu Sans Mono, Menlo, monospace'
  font-size='25' font-weight='bold' fill='#1d2c47'>/</text><text x='190' y='54' font-size='12' font-weight='bold' fill='#66738a'>1°</text><circle class='knock bread' cx='190' cy='74' r='4' fill='#b97a24'/><circle class='knock dates' cx='226' cy='93' r='4' fill='#77304a'/><circle class='knock jar' cx='244' cy='112' r='4' fill='#1d869c'/><text class='mark' x='262' y='28' font-family='DejaVu Sans Mono, Menlo, monospace'
  font-size='25' font-weight='bold' fill='#1d2c47'>/</text><text x='262' y='54' font-size='12' font-weight='bold' fill='#d9232e'>3°</text><circle class='knock bread' cx='262' cy='74' r='4' fill='#b97a24'/><circle class='knock dates' cx='280' cy='93' r='4' fill='#77304a'/><circle class='knock jar' cx='298' cy='112' r='4' fill='#1d869c'/><circle class='knock dates' cx='316' cy='93' r='4' fill='#77304a'/></g></g>
  <rect width='340' height='482' rx='3' fill='none' stroke='#1d2c47'
    stroke-width='2'/>
  <path d='M0 0 h44 v26 a10 10 0 0 1 -10 10 h-34Z' fill='#1d2c47'/>
  <text class='number' x='22' y='26' text-anchor='middle' font-size='22'
    font-weight='bold' fill='#fff'>6</text>
</g>
<g class='panel' transform='translate(760 770)'>
  <rect width='340' height='482' fill='#fff'/>
  <use href='#landscape'/>
<g transform='translate(96 282)'>
  <path d='M119 -238 L10 -37 Q6 4 38 2
    c16 -2 16 -8 2 -7 s-12 8 6 9' fill='none' stroke='#5d4630' stroke-width='1.8'/>
  <use href='#heaving'/><path d='M53 -96 L30 -44' fill='none' stroke='#d9232e' stroke-width='4' marker-end='url(#arrowhead)'/><path d='M67 -90 L44 -38' fill='none' stroke='#d9232e' stroke-width='4' marker-end='url(#arrowhead)'/>
</g><path d='M224 46 V171' stroke='#66738a' stroke-dasharray='2 4' opacity='0.6'/>

<g transform='translate(224 46) rotate(3.0)'>
  <path d='M0 0 V78' stroke='#5d4630' stroke-width='1.8'/>
  <g transform='translate(0 78) scale(0.48)'><use href='#handle'/><g transform='translate(-17 39) rotate(0) scale(1)'><use href='#bread'/></g><g transform='translate(19 39) rotate(0) scale(0.9)'><use href='#dates'/></g><g transform='translate(3 33) rotate(0) scale(1.15)'><use href='#jar'/></g><use href='#wicker'/></g>
</g><g transform='translate(88 102)'>
  <circle r='68' fill='#fff'/><path d='M-18.5 50.7 A54 54 0 0 0 18.5 50.7' fill='none' stroke='#a9dbb0' stroke-width='15'/>
  <g transform='rotate(3)'>
    <path d='M0 -68 V-34' stroke='#5d4630' stroke-width='3'/>
    <g transform='translate(0 -34)'><use href='#handle'/><g transform='translate(-17 39) rotate(0) scale(1)'><use href='#bread'/></g><g transform='translate(19 39) rotate(0) scale(0.9)'><use href='#dates'/></g><g transform='translate(3 33) rotate(0) scale(1.15)'><use href='#jar'/></g><use href='#wicker'/></g>
  </g>
  <path d='M0.0 54.0 A54 54 0 0 0 1.9 54.0' fill='none' stroke='#d9232e' stroke-width='4' marker-end='url(#arrowhead)'/><path d='M0.0 54.0 A54 54 0 0 1 -1.9 54.0' fill='none' stroke='#d9232e' stroke-width='4' marker-end='url(#arrowhead)'/>
  <circle r='68' fill='none' stroke='#1d2c47' stroke-width='2.5'/>
  <text y='87' text-anchor='middle' font-size='17' font-weight='bold'
    fill='#1d2c47'>3°</text>
</g>
<text x='14' y='325' font-size='17' font-weight='bold'
  fill='#1d2c47'>Heave with a straight back.</text>
<text x='14' y='344' font-size='13' fill='#66738a'>26 cubits up. A swing takes 2 beats.</text>
  <g transform='translate(0 354)'><g text-anchor='middle'><path d='M46 64 V121' stroke='#c5ccd8'/><path d='M118 64 V121' stroke='#c5ccd8'/><path d='M190 64 V121' stroke='#c5ccd8'/><path d='M262 64 V121' stroke='#c5ccd8'/><g transform='translate(20 74) rotate(0) scale(0.68)'><use href='#bread'/></g><path d='M36 74 H332' stroke='#b97a24' opacity='0.45'/><g transform='translate(20 93) rotate(0) scale(0.68)'><use href='#dates'/></g><path d='M36 93 H332' stroke='#77304a' opacity='0.45'/><g transform='translate(20 112) rotate(0) scale(0.68)'><use href='#jar'/></g><path d='M36 112 H332' stroke='#1d869c' opacity='0.45'/><text class='mark' x='46' y='28' font-family='DejaVu Sans Mono, Menlo, monospace'
  font-size='25' font-weight='bold' fill='#1d2c47'>/</text><text x='46' y='54' font-size='12' font-weight='bold' fill='#66738a'>1°</text><circle class='knock bread' cx='46' cy='74' r='4' fill='#b97a24'/><circle class='knock dates' cx='82' cy='93' r='4' fill='#77304a'/><circle class='knock jar' cx='100' cy='112' r='4' fill='#1d869c'/><text class='mark' x='118' y='28' font-family='DejaVu Sans Mono, Menlo, monospace'
  font-size='25' font-weight='bold' fill='#1d2c47'>/</text><text x='118' y='54' font-size='12' font-weight='bold' fill='#d9232e'>3°</text><circle class='knock bread' cx='118' cy='74' r='4' fill='#b97a24'/><circle class='knock dates' cx='136' cy='93' r='4' fill='#77304a'/><circle class='knock jar' cx='154' cy='112' r='4' fill='#1d869c'/><circle class='knock dates' cx='172' cy='93' r='4' fill='#77304a'/><text class='mark' x='190' y='28' font-family='DejaVu Sans Mono, Menlo, monospace'
  font-size='25' font-weight='bold' fill='#1d2c47'>^</text><text x='190' y='54' font-size='12' font-weight='bold' fill='#66738a'>3°</text><circle class='knock bread' cx='190' cy='74' r='4' fill='#b97a24'/><circle class='knock dates' cx='226' cy='93' r='4' fill='#77304a'/><circle class='knock jar' cx='244' cy='112' r='4' fill='#1d869c'/><text class='mark' x='262' y='28' font-family='DejaVu Sans Mono, Menlo, monospace'
  font-size='25' font-weight='bold' fill='#1d2c47'>.</text><circle class='knock bread' cx='262' cy='74' r='4' fill='#b97a24'/><circle class='knock dates' cx='280' cy='93' r='4' fill='#77304a'/><circle class='knock jar' cx='298' cy='112' r='4' fill='#1d869c'/><circle class='knock dates' cx='316' cy='93' r='4' fill='#77304a'/></g></g>
  <rect width='340' height='482' rx='3' fill='none' stroke='#1d2c47'
    stroke-width='2'/>
  <path d='M0 0 h44 v26 a10 10 0 0 1 -10 10 h-34Z' fill='#1d2c47'/>
  <text class='number' x='22' y='26' text-anchor='middle' font-size='22'
    font-weight='bold' fill='#fff'>7</text>
</g>
<g class='panel' transform='translate(1120 770)'>
  <rect width='340' height='482' fill='#fff'/>
  <use href='#landscape'/>
<g transform='translate(96 282)'>
  <path d='M119 -238 L10 -37 Q6 4 38 2
    c16 -2 16 -8 2 -7 s-12 8 6 9' fill='none' stroke='#5d4630' stroke-width='1.8'/>
  <use href='#heaving'/><path d='M53 -96 L30 -44' fill='none' stroke='#d9232e' stroke-width='4' marker-end='url(#arrowhead)'/><path d='M67 -90 L44 -38' fill='none' stroke='#d9232e' stroke-width='4' marker-end='url(#arrowhead)'/>
</g><path d='M224 46 V152' stroke='#66738a' stroke-dasharray='2 4' opacity='0.6'/>

<g transform='translate(224 46) rotate(9.0)'>
  <path d='M0 0 V60' stroke='#5d4630' stroke-width='1.8'/>
  <g transform='translate(0 60) scale(0.48)'><use href='#handle'/><g transform='translate(-17 39) rotate(0) scale(1)'><use href='#bread'/></g><g transform='translate(19 39) rotate(0) scale(0.9)'><use href='#dates'/></g><g transform='translate(3 33) rotate(0) scale(1.15)'><use href='#jar'/></g><use href='#wicker'/></g>
</g><g transform='translate(88 102)'>
  <circle r='68' fill='#fff'/><path d='M-18.5 50.7 A54 54 0 0 0 18.5 50.7' fill='none' stroke='#a9dbb0' stroke-width='15'/>
  <g transform='rotate(9)'>
    <path d='M0 -68 V-34' stroke='#5d4630' stroke-width='3'/>
    <g transform='translate(0 -34)'><use href='#handle'/><g transform='translate(-17 39) rotate(0) scale(1)'><use href='#bread'/></g><g transform='translate(19 39) rotate(0) scale(0.9)'><use href='#dates'/></g><g transform='translate(3 33) rotate(0) scale(1.15)'><use href='#jar'/></g><use href='#wicker'/></g>
  </g>
  <path d='M0.0 54.0 A54 54 0 0 0 4.7 53.8' fill='none' stroke='#d9232e' stroke-width='4' marker-end='url(#arrowhead)'/><path d='M0.0 54.0 A54 54 0 0 1 -4.7 53.8' fill='none' stroke='#d9232e' stroke-width='4' marker-end='url(#arrowhead)'/>
  <circle r='68' fill='none' stroke='#1d2c47' stroke-width='2.5'/>
  <text y='87' text-anchor='middle' font-size='17' font-weight='bold'
    fill='#1d2c47'>9°</text>
</g>
<text x='14' y='325' font-size='17' font-weight='bold'
  fill='#1d2c47'>Expect a quicker swing.</text>
<text x='14' y='344' font-size='13' fill='#66738a'>30 cubits up. A swing takes 2 beats.</text>
  <g transform='translate(0 354)'><g text-anchor='middle'><path d='M46 64 V121' stroke='#c5ccd8'/><path d='M118 64 V121' stroke='#c5ccd8'/><path d='M190 64 V121' stroke='#c5ccd8'/><path d='M262 64 V121' stroke='#c5ccd8'/><g transform='translate(20 74) rotate(0) scale(0.68)'><use href='#bread'/></g><path d='M36 74 H332' stroke='#b97a24' opacity='0.45'/><g transform='translate(20 93) rotate(0) scale(0.68)'><use href='#dates'/></g><path d='M36 93 H332' stroke='#77304a' opacity='0.45'/><g transform='translate(20 112) rotate(0) scale(0.68)'><use href='#jar'/></g><path d='M36 112 H332' stroke='#1d869c' opacity='0.45'/><text class='mark' x='46' y='28' font-family='DejaVu Sans Mono, Menlo, monospace'
  font-size='25' font-weight='bold' fill='#1d2c47'>/</text><text x='46' y='54' font-size='12' font-weight='bold' fill='#d9232e'>5°</text><circle class='knock bread' cx='46' cy='74' r='4' fill='#b97a24'/><circle class='knock dates' cx='82' cy='93' r='4' fill='#77304a'/><circle class='knock jar' cx='100' cy='112' r='4' fill='#1d869c'/><text class='mark' x='118' y='28' font-family='DejaVu Sans Mono, Menlo, monospace'
  font-size='25' font-weight='bold' fill='#1d2c47'>/</text><text x='118' y='54' font-size='12' font-weight='bold' fill='#66738a'>3°</text><circle class='knock bread' cx='118' cy='74' r='4' fill='#b97a24'/><circle class='knock dates' cx='136' cy='93' r='4' fill='#77304a'/><circle class='knock jar' cx='154' cy='112' r='4' fill='#1d869c'/><circle class='knock dates' cx='172' cy='93' r='4' fill='#77304a'/><text class='mark' x='190' y='28' font-family='DejaVu Sans Mono, Menlo, monospace'
  font-size='25' font-weight='bold' fill='#1d2c47'>^</text><text x='190' y='54' font-size='12' font-weight='bold' fill='#d9232e'>9°</text><circle class='knock bread' cx='190' cy='74' r='4' fill='#b97a24'/><circle class='knock dates' cx='226' cy='93' r='4' fill='#77304a'/><circle class='knock jar' cx='244' cy='112' r='4' fill='#1d869c'/><text class='mark' x='262' y='28' font-family='DejaVu Sans Mono, Menlo, monospace'
  font-size='25' font-weight='bold' fill='#1d2c47'>.</text><circle class='knock bread' cx='262' cy='74' r='4' fill='#b97a24'/><circle class='knock dates' cx='271' cy='93' r='4' fill='#77304a'/><circle class='knock jar' cx='280' cy='112' r='4' fill='#1d869c'/><circle class='knock dates' cx='289' cy='93' r='4' fill='#77304a'/><circle class='knock bread' cx='298' cy='74' r='4' fill='#b97a24'/><circle class='knock dates' cx='316' cy='93' r='4' fill='#77304a'/><circle class='knock jar' cx='325' cy='112' r='4' fill='#1d869c'/></g></g>
  <rect width='340' height='482' rx='3' fill='none' stroke='#1d2c47'
    stroke-width='2'/>
  <path d='M0 0 h44 v26 a10 10 0 0 1 -10 10 h-34Z' fill='#1d2c47'/>
  <text class='number' x='22' y='26' text-anchor='middle' font-size='22'
    font-weight='bold' fill='#fff'>8</text>
</g>
<g class='panel' transform='translate(40 1272)'>
  <rect width='340' height='482' fill='#fff'/>
  <use href='#landscape'/>
<g transform='translate(96 282)'>
  <path d='M119 -238 L18 -48 Q14 4 38 2
    c16 -2 16 -8 2 -7 s-12 8 6 9' fill='none' stroke='#5d4630' stroke-width='1.8'/>
  <use href='#hauling'/><path d='M53 -92 L38 -56' fill='none' stroke='#d9232e' stroke-width='4' marker-end='url(#arrowhead)'/>
</g><path d='M224 46 V143' stroke='#66738a' stroke-dasharray='2 4' opacity='0.6'/>

<g transform='translate(224 46) rotate(9.0)'>
  <path d='M0 0 V50' stroke='#5d4630' stroke-width='1.8'/>
  <g transform='translate(0 50) scale(0.48)'><use href='#handle'/><g transform='translate(-17 39) rotate(0) scale(1)'><use href='#bread'/></g><g transform='translate(19 39) rotate(0) scale(0.9)'><use href='#dates'/></g><g transform='translate(3 33) rotate(0) scale(1.15)'><use href='#jar'/></g><use href='#wicker'/></g>
</g><g transform='translate(88 102)'>
  <circle r='68' fill='#fff'/><path d='M-18.5 50.7 A54 54 0 0 0 18.5 50.7' fill='none' stroke='#a9dbb0' stroke-width='15'/>
  <g transform='rotate(9)'>
    <path d='M0 -68 V-34' stroke='#5d4630' stroke-width='3'/>
    <g transform='translate(0 -34)'><use href='#handle'/><g transform='translate(-17 39) rotate(0) scale(1)'><use href='#bread'/></g><g transform='translate(19 39) rotate(0) scale(0.9)'><use href='#dates'/></g><g transform='translate(3 33) rotate(0) scale(1.15)'><use href='#jar'/></g><use href='#wicker'/></g>
  </g>
  <path d='M0.0 54.0 A54 54 0 0 0 4.7 53.8' fill='none' stroke='#d9232e' stroke-width='4' marker-end='url(#arrowhead)'/><path d='M0.0 54.0 A54 54 0 0 1 -4.7 53.8' fill='none' stroke='#d9232e' stroke-width='4' marker-end='url(#arrowhead)'/>
  <circle r='68' fill='none' stroke='#1d2c47' stroke-width='2.5'/>
  <text y='87' text-anchor='middle' font-size='17' font-weight='bold'
    fill='#1d2c47'>9°</text>
</g>
<text x='14' y='325' font-size='17' font-weight='bold'
  fill='#1d2c47'>Pull off the beat.</text>
<text x='14' y='344' font-size='13' fill='#66738a'>32 cubits up. A swing takes 1 beat.</text>
  <g transform='translate(0 354)'><g text-anchor='middle'><path d='M46 64 V121' stroke='#c5ccd8'/><path d='M118 64 V121' stroke='#c5ccd8'/><path d='M190 64 V121' stroke='#c5ccd8'/><path d='M262 64 V121' stroke='#c5ccd8'/><g transform='translate(20 74) rotate(0) scale(0.68)'><use href='#bread'/></g><path d='M36 74 H332' stroke='#b97a24' opacity='0.45'/><g transform='translate(20 93) rotate(0) scale(0.68)'><use href='#dates'/></g><path d='M36 93 H332' stroke='#77304a' opacity='0.45'/><g transform='translate(20 112) rotate(0) scale(0.68)'><use href='#jar'/></g><path d='M36 112 H332' stroke='#1d869c' opacity='0.45'/><text class='mark' x='46' y='28' font-family='DejaVu Sans Mono, Menlo, monospace'
  font-size='25' font-weight='bold' fill='#1d2c47'>/</text><text x='46' y='54' font-size='12' font-weight='bold' fill='#66738a'>3°</text><circle class='knock bread' cx='46' cy='74' r='4' fill='#b97a24'/><circle class='knock dates' cx='55' cy='93' r='4' fill='#77304a'/><circle class='knock jar' cx='64' cy='112' r='4' fill='#1d869c'/><circle class='knock dates' cx='73' cy='93' r='4' fill='#77304a'/><circle class='knock bread' cx='82' cy='74' r='4' fill='#b97a24'/><circle class='knock dates' cx='100' cy='93' r='4' fill='#77304a'/><circle class='knock jar' cx='109' cy='112' r='4' fill='#1d869c'/><text class='mark' x='118' y='28' font-family='DejaVu Sans Mono, Menlo, monospace'
  font-size='25' font-weight='bold' fill='#1d2c47'>,</text><circle class='knock bread' cx='118' cy='74' r='4' fill='#b97a24'/><circle class='knock dates' cx='127' cy='93' r='4' fill='#77304a'/><circle class='knock jar' cx='136' cy='112' r='4' fill='#1d869c'/><circle class='knock dates' cx='145' cy='93' r='4' fill='#77304a'/><text class='mark' x='154' y='28' font-family='DejaVu Sans Mono, Menlo, monospace'
  font-size='25' font-weight='bold' fill='#1d2c47'>/</text><text x='154' y='54' font-size='12' font-weight='bold' fill='#d9232e'>9°</text><circle class='knock bread' cx='154' cy='74' r='4' fill='#b97a24'/><circle class='knock dates' cx='172' cy='93' r='4' fill='#77304a'/><circle class='knock jar' cx='181' cy='112' r='4' fill='#1d869c'/><circle class='knock bread' cx='190' cy='74' r='4' fill='#b97a24'/><circle class='knock dates' cx='199' cy='93' r='4' fill='#77304a'/><circle class='knock jar' cx='208' cy='112' r='4' fill='#1d869c'/><circle class='knock dates' cx='217' cy='93' r='4' fill='#77304a'/><text class='mark' x='226' y='28' font-family='DejaVu Sans Mono, Menlo, monospace'
  font-size='25' font-weight='bold' fill='#1d2c47'>,</text><circle class='knock bread' cx='226' cy='74' r='4' fill='#b97a24'/><circle class='knock dates' cx='244' cy='93' r='4' fill='#77304a'/><circle class='knock jar' cx='253' cy='112' r='4' fill='#1d869c'/><text class='mark' x='262' y='28' font-family='DejaVu Sans Mono, Menlo, monospace'
  font-size='25' font-weight='bold' fill='#1d2c47'>/</text><text x='262' y='54' font-size='12' font-weight='bold' fill='#66738a'>3°</text><circle class='knock bread' cx='262' cy='74' r='4' fill='#b97a24'/><circle class='knock dates' cx='271' cy='93' r='4' fill='#77304a'/><circle class='knock jar' cx='280' cy='112' r='4' fill='#1d869c'/><circle class='knock dates' cx='289' cy='93' r='4' fill='#77304a'/><circle class='knock bread' cx='298' cy='74' r='4' fill='#b97a24'/><circle class='knock dates' cx='316' cy='93' r='4' fill='#77304a'/><circle class='knock jar' cx='325' cy='112' r='4' fill='#1d869c'/></g></g>
  <rect width='340' height='482' rx='3' fill='none' stroke='#1d2c47'
    stroke-width='2'/>
  <path d='M0 0 h44 v26 a10 10 0 0 1 -10 10 h-34Z' fill='#1d2c47'/>
  <text class='number' x='22' y='26' text-anchor='middle' font-size='22'
    font-weight='bold' fill='#fff'>9</text>
</g>
<g class='panel' transform='translate(400 1272)'>
  <rect width='340' height='482' fill='#fff'/>
  <use href='#landscape'/>
<g transform='translate(96 282)'>
  <path d='M119 -238 L10 -37 Q6 4 38 2
    c16 -2 16 -8 2 -7 s-12 8 6 9' fill='none' stroke='#5d4630' stroke-width='1.8'/>
  <use href='#heaving'/><path d='M53 -96 L30 -44' fill='none' stroke='#d9232e' stroke-width='4' marker-end='url(#arrowhead)'/><path d='M67 -90 L44 -38' fill='none' stroke='#d9232e' stroke-width='4' marker-end='url(#arrowhead)'/>
</g><path d='M224 46 V125' stroke='#66738a' stroke-dasharray='2 4' opacity='0.6'/>

<g transform='translate(224 46) rotate(9.0)'>
  <path d='M0 0 V32' stroke='#5d4630' stroke-width='1.8'/>
  <g transform='translate(0 32) scale(0.48)'><use href='#handle'/><g transform='translate(-17 39) rotate(0) scale(1)'><use href='#bread'/></g><g transform='translate(19 39) rotate(0) scale(0.9)'><use href='#dates'/></g><g transform='translate(3 33) rotate(0) scale(1.15)'><use href='#jar'/></g><use href='#wicker'/></g>
</g><g transform='translate(88 102)'>
  <circle r='68' fill='#fff'/><path d='M-18.5 50.7 A54 54 0 0 0 18.5 50.7' fill='none' stroke='#a9dbb0' stroke-width='15'/>
  <g transform='rotate(9)'>
    <path d='M0 -68 V-34' stroke='#5d4630' stroke-width='3'/>
    <g transform='translate(0 -34)'><use href='#handle'/><g transform='translate(-17 39) rotate(0) scale(1)'><use href='#bread'/></g><g transform='translate(19 39) rotate(0) scale(0.9)'><use href='#dates'/></g><g transform='translate(3 33) rotate(0) scale(1.15)'><use href='#jar'/></g><use href='#wicker'/></g>
  </g>
  <path d='M0.0 54.0 A54 54 0 0 0 4.7 53.8' fill='none' stroke='#d9232e' stroke-width='4' marker-end='url(#arrowhead)'/><path d='M0.0 54.0 A54 54 0 0 1 -4.7 53.8' fill='none' stroke='#d9232e' stroke-width='4' marker-end='url(#arrowhead)'/>
  <circle r='68' fill='none' stroke='#1d2c47' stroke-width='2.5'/>
  <text y='87' text-anchor='middle' font-size='17' font-weight='bold'
    fill='#1d2c47'>9°</text>
</g>
<text x='14' y='325' font-size='17' font-weight='bold'
  fill='#1d2c47'>Pull off the beat.</text>
<text x='14' y='344' font-size='13' fill='#66738a'>36 cubits up. A swing takes 1 beat.</text>
  <g transform='translate(0 354)'><g text-anchor='middle'><path d='M46 64 V121' stroke='#c5ccd8'/><path d='M118 64 V121' stroke='#c5ccd8'/><path d='M190 64 V121' stroke='#c5ccd8'/><path d='M262 64 V121' stroke='#c5ccd8'/><g transform='translate(20 74) rotate(0) scale(0.68)'><use href='#bread'/></g><path d='M36 74 H332' stroke='#b97a24' opacity='0.45'/><g transform='translate(20 93) rotate(0) scale(0.68)'><use href='#dates'/></g><path d='M36 93 H332' stroke='#77304a' opacity='0.45'/><g transform='translate(20 112) rotate(0) scale(0.68)'><use href='#jar'/></g><path d='M36 112 H332' stroke='#1d869c' opacity='0.45'/><text class='mark' x='46' y='28' font-family='DejaVu Sans Mono, Menlo, monospace'
  font-size='25' font-weight='bold' fill='#1d2c47'>,</text><circle class='knock bread' cx='46' cy='74' r='4' fill='#b97a24'/><circle class='knock dates' cx='55' cy='93' r='4' fill='#77304a'/><circle class='knock jar' cx='64' cy='112' r='4' fill='#1d869c'/><circle class='knock dates' cx='73' cy='93' r='4' fill='#77304a'/><text class='mark' x='82' y='28' font-family='DejaVu Sans Mono, Menlo, monospace'
  font-size='25' font-weight='bold' fill='#1d2c47'>/</text><text x='82' y='54' font-size='12' font-weight='bold' fill='#d9232e'>9°</text><circle class='knock bread' cx='82' cy='74' r='4' fill='#b97a24'/><circle class='knock dates' cx='100' cy='93' r='4' fill='#77304a'/><circle class='knock jar' cx='109' cy='112' r='4' fill='#1d869c'/><circle class='knock bread' cx='118' cy='74' r='4' fill='#b97a24'/><circle class='knock dates' cx='127' cy='93' r='4' fill='#77304a'/><circle class='knock jar' cx='136' cy='112' r='4' fill='#1d869c'/><circle class='knock dates' cx='145' cy='93' r='4' fill='#77304a'/><text class='mark' x='154' y='28' font-family='DejaVu Sans Mono, Menlo, monospace'
  font-size='25' font-weight='bold' fill='#1d2c47'>,</text><circle class='knock bread' cx='154' cy='74' r='4' fill='#b97a24'/><circle class='knock dates' cx='172' cy='93' r='4' fill='#77304a'/><circle class='knock jar' cx='181' cy='112' r='4' fill='#1d869c'/><text class='mark' x='190' y='28' font-family='DejaVu Sans Mono, Menlo, monospace'
  font-size='25' font-weight='bold' fill='#1d2c47'>^</text><text x='190' y='54' font-size='12' font-weight='bold' fill='#66738a'>9°</text><circle class='knock bread' cx='190' cy='74' r='4' fill='#b97a24'/><circle class='knock dates' cx='199' cy='93' r='4' fill='#77304a'/><circle class='knock jar' cx='208' cy='112' r='4' fill='#1d869c'/><circle class='knock dates' cx='217' cy='93' r='4' fill='#77304a'/><circle class='knock bread' cx='226' cy='74' r='4' fill='#b97a24'/><circle class='knock dates' cx='244' cy='93' r='4' fill='#77304a'/><circle class='knock jar' cx='253' cy='112' r='4' fill='#1d869c'/><text class='mark' x='262' y='28' font-family='DejaVu Sans Mono, Menlo, monospace'
  font-size='25' font-weight='bold' fill='#1d2c47'>.</text><circle class='knock bread' cx='262' cy='74' r='4' fill='#b97a24'/><circle class='knock dates' cx='271' cy='93' r='4' fill='#77304a'/><circle class='knock jar' cx='280' cy='112' r='4' fill='#1d869c'/><circle class='knock dates' cx='289' cy='93' r='4' fill='#77304a'/><circle class='knock bread' cx='298' cy='74' r='4' fill='#b97a24'/><circle class='knock dates' cx='316' cy='93' r='4' fill='#77304a'/><circle class='knock jar' cx='325' cy='112' r='4' fill='#1d869c'/></g></g>
  <rect width='340' height='482' rx='3' fill='none' stroke='#1d2c47'
    stroke-width='2'/>
  <path d='M0 0 h44 v26 a10 10 0 0 1 -10 10 h-34Z' fill='#1d2c47'/>
  <text class='number' x='22' y='26' text-anchor='middle' font-size='22'
    font-weight='bold' fill='#fff'>10</text>
</g>
<g class='panel' transform='translate(760 1272)'>
  <rect width='340' height='482' fill='#fff'/>
  <use href='#landscape'/>
<g transform='translate(96 282)'>
  <path d='M119 -238 L18 -48 Q14 4 38 2
    c16 -2 16 -8 2 -7 s-12 8 6 9' fill='none' stroke='#5d4630' stroke-width='1.8'/>
  <use href='#hauling'/><path d='M53 -92 L38 -56' fill='none' stroke='#d9232e' stroke-width='4' marker-end='url(#arrowhead)'/>
</g><path d='M224 46 V107' stroke='#66738a' stroke-dasharray='2 4' opacity='0.6'/>

<g transform='translate(224 46) rotate(3.0)'>
  <path d='M0 0 V14' stroke='#5d4630' stroke-width='1.8'/>
  <g transform='translate(0 14) scale(0.48)'><use href='#handle'/><g transform='translate(-17 39) rotate(0) scale(1)'><use href='#bread'/></g><g transform='translate(19 39) rotate(0) scale(0.9)'><use href='#dates'/></g><g transform='translate(3 33) rotate(0) scale(1.15)'><use href='#jar'/></g><use href='#wicker'/></g>
</g><g transform='translate(88 102)'>
  <circle r='68' fill='#fff'/><path d='M-18.5 50.7 A54 54 0 0 0 18.5 50.7' fill='none' stroke='#a9dbb0' stroke-width='15'/>
  <g transform='rotate(3)'>
    <path d='M0 -68 V-34' stroke='#5d4630' stroke-width='3'/>
    <g transform='translate(0 -34)'><use href='#handle'/><g transform='translate(-17 39) rotate(0) scale(1)'><use href='#bread'/></g><g transform='translate(19 39) rotate(0) scale(0.9)'><use href='#dates'/></g><g transform='translate(3 33) rotate(0) scale(1.15)'><use href='#jar'/></g><use href='#wicker'/></g>
  </g>
  <path d='M0.0 54.0 A54 54 0 0 0 1.9 54.0' fill='none' stroke='#d9232e' stroke-width='4' marker-end='url(#arrowhead)'/><path d='M0.0 54.0 A54 54 0 0 1 -1.9 54.0' fill='none' stroke='#d9232e' stroke-width='4' marker-end='url(#arrowhead)'/>
  <circle r='68' fill='none' stroke='#1d2c47' stroke-width='2.5'/>
  <text y='87' text-anchor='middle' font-size='17' font-weight='bold'
    fill='#1d2c47'>3°</text>
</g>
<text x='14' y='325' font-size='17' font-weight='bold'
  fill='#1d2c47'>Bring the basket within his reach.</text>
<text x='14' y='344' font-size='13' fill='#66738a'>40 cubits up. A swing takes 1 beat.</text>
  <g transform='translate(0 354)'><g text-anchor='middle'><path d='M46 64 V121' stroke='#c5ccd8'/><path d='M118 64 V121' stroke='#c5ccd8'/><path d='M190 64 V121' stroke='#c5ccd8'/><path d='M262 64 V121' stroke='#c5ccd8'/><g transform='translate(20 74) rotate(0) scale(0.68)'><use href='#bread'/></g><path d='M36 74 H332' stroke='#b97a24' opacity='0.45'/><g transform='translate(20 93) rotate(0) scale(0.68)'><use href='#dates'/></g><path d='M36 93 H332' stroke='#77304a' opacity='0.45'/><g transform='translate(20 112) rotate(0) scale(0.68)'><use href='#jar'/></g><path d='M36 112 H332' stroke='#1d869c' opacity='0.45'/><text class='mark' x='46' y='28' font-family='DejaVu Sans Mono, Menlo, monospace'
  font-size='25' font-weight='bold' fill='#1d2c47'>,</text><circle class='knock bread' cx='46' cy='74' r='4' fill='#b97a24'/><circle class='knock dates' cx='55' cy='93' r='4' fill='#77304a'/><circle class='knock jar' cx='64' cy='112' r='4' fill='#1d869c'/><circle class='knock dates' cx='73' cy='93' r='4' fill='#77304a'/><text class='mark' x='82' y='28' font-family='DejaVu Sans Mono, Menlo, monospace'
  font-size='25' font-weight='bold' fill='#1d2c47'>^</text><text x='82' y='54' font-size='12' font-weight='bold' fill='#66738a'>9°</text><circle class='knock bread' cx='82' cy='74' r='4' fill='#b97a24'/><circle class='knock dates' cx='100' cy='93' r='4' fill='#77304a'/><circle class='knock jar' cx='109' cy='112' r='4' fill='#1d869c'/><circle class='knock bread' cx='118' cy='74' r='4' fill='#b97a24'/><circle class='knock dates' cx='127' cy='93' r='4' fill='#77304a'/><circle class='knock jar' cx='136' cy='112' r='4' fill='#1d869c'/><circle class='knock dates' cx='145' cy='93' r='4' fill='#77304a'/><text class='mark' x='154' y='28' font-family='DejaVu Sans Mono, Menlo, monospace'
  font-size='25' font-weight='bold' fill='#1d2c47'>,</text><circle class='knock bread' cx='154' cy='74' r='4' fill='#b97a24'/><circle class='knock dates' cx='172' cy='93' r='4' fill='#77304a'/><circle class='knock jar' cx='181' cy='112' r='4' fill='#1d869c'/><text class='mark' x='190' y='28' font-family='DejaVu Sans Mono, Menlo, monospace'
  font-size='25' font-weight='bold' fill='#1d2c47'>/</text><text x='190' y='54' font-size='12' font-weight='bold' fill='#66738a'>3°</text><circle class='knock bread' cx='190' cy='74' r='4' fill='#b97a24'/><circle class='knock dates' cx='199' cy='93' r='4' fill='#77304a'/><circle class='knock jar' cx='208' cy='112' r='4' fill='#1d869c'/><circle class='knock dates' cx='217' cy='93' r='4' fill='#77304a'/><circle class='knock bread' cx='226' cy='74' r='4' fill='#b97a24'/><circle class='knock dates' cx='244' cy='93' r='4' fill='#77304a'/><circle class='knock jar' cx='253' cy='112' r='4' fill='#1d869c'/><text class='mark' x='262' y='28' font-family='DejaVu Sans Mono, Menlo, monospace'
  font-size='25' font-weight='bold' fill='#1d2c47'>/</text><text x='262' y='54' font-size='12' font-weight='bold' fill='#66738a'>3°</text></g></g>
  <rect width='340' height='482' rx='3' fill='none' stroke='#1d2c47'
    stroke-width='2'/>
  <path d='M0 0 h44 v26 a10 10 0 0 1 -10 10 h-34Z' fill='#1d2c47'/>
  <text class='number' x='22' y='26' text-anchor='middle' font-size='22'
    font-weight='bold' fill='#fff'>11</text>
</g>
<g class='panel' transform='translate(1120 1272)'>
  <rect width='340' height='482' fill='#fff'/>
  <rect width='340' height='300' fill='#fdf0cf'/>
<g transform='translate(170 0)'>
  <g fill='#fbf7ec' stroke='#8d8068' stroke-width='2' stroke-linejoin='round'>
    <path d='M-104 276 H104 Q72 282 66 300 H-66 Q-72 282 -104 276Z'/>
    <path d='M-128 260 H128 v16 H-128Z'/>
  </g>
  <use href='#hermit' transform='translate(0 259) scale(2.6)'/>
  <g transform='translate(-80 205) scale(0.8)'><use href='#handle'/><use href='#wicker'/></g>
  <g transform='translate(48 250) rotate(0) scale(1.2)'><use href='#bread'/></g><g transform='translate(80 250) rotate(0) scale(1)'><use href='#dates'/></g><g transform='translate(108 241) rotate(0) scale(1.5)'><use href='#jar'/></g>
  <g text-anchor='middle' font-family='Georgia, Liberation Serif, serif' font-style='italic'
    font-size='16'><text y='32'>Bread, dates and water.</text><text y='53'>Thank you.</text><text y='74'>Kings have dined on less.</text></g>
</g>
<text x='14' y='325' font-size='17' font-weight='bold' fill='#1d2c47'>Receive his thanks.</text>
<text x='14' y='344' font-size='13' fill='#66738a'>Arrived: bread, dates and jar.</text>
  <g transform='translate(0 354)'><g text-anchor='middle'><path d='M46 64 V121' stroke='#c5ccd8'/><path d='M118 64 V121' stroke='#c5ccd8'/><path d='M190 64 V121' stroke='#c5ccd8'/><path d='M262 64 V121' stroke='#c5ccd8'/><g transform='translate(20 74) rotate(0) scale(0.68)'><use href='#bread'/></g><path d='M36 74 H332' stroke='#b97a24' opacity='0.45'/><g transform='translate(20 93) rotate(0) scale(0.68)'><use href='#dates'/></g><path d='M36 93 H332' stroke='#77304a' opacity='0.45'/><g transform='translate(20 112) rotate(0) scale(0.68)'><use href='#jar'/></g><path d='M36 112 H332' stroke='#1d869c' opacity='0.45'/><circle class='knock bread' cx='46' cy='74' r='4' fill='#b97a24'/><circle class='knock dates' cx='118' cy='93' r='4' fill='#77304a'/><circle class='knock jar' cx='190' cy='112' r='4' fill='#1d869c'/><text class='thanks' x='262' y='28' font-size='19' font-style='italic'>Amen</text></g></g>
  <rect width='340' height='482' rx='3' fill='none' stroke='#1d2c47'
    stroke-width='2'/>
  <path d='M0 0 h44 v26 a10 10 0 0 1 -10 10 h-34Z' fill='#1d2c47'/>
  <text class='number' x='22' y='26' text-anchor='middle' font-size='22'
    font-weight='bold' fill='#fff'>12</text>
</g>

<text x='750' y='1790' text-anchor='middle' font-size='15' fill='#66738a'>Each
  panel is one bar of four beats. Please do not remove this card from the pillar.</text>
</svg>
