// Win and Sione, who each lean toward the other to speak.

pub view Win(is_speaking: Bool) {
  <figure class="win" class.speaking={is_speaking}>
    <svg viewBox="0 0 100 100" aria-hidden="true">
      <path d="M10 102Q12 76 50 74T90 102Z" fill="#5f8a72"/>
      <path d="M39 75L50 97 61 75Z" fill="#f4ecdd"/>
      <rect x="44" y="64" width="12" height="17" rx="6" fill="#d9a888"/>
      <g class="head">
        <circle cx="43" cy="17" r="10" fill="#cfc9d2"/>
        <ellipse cx="50" cy="42" rx="24" ry="23" fill="#e6e2e6"/>
        <ellipse cx="51" cy="50" rx="19" ry="22" fill="#eec3a4"/>
        <path d="M30 46Q30 23 53 24Q71 25 72 44Q62 39 57 31Q46 42 30 46Z" fill="#e6e2e6"/>
        <circle cx="39" cy="59" r="4" fill="#e9a08e"/>
        <circle cx="65" cy="59" r="3.4" fill="#e9a08e"/>
        <Eyes/>
        <g fill="none" stroke="#7a3f4d" stroke-width="1.6">
          <circle cx="44" cy="49" r="6.6"/>
          <circle cx="61" cy="49" r="6.6"/>
          <path d="M50.5 48H54.5M37.5 48L30 46"/>
        </g>
        <path d="M53 52Q57 58 52 58.5" fill="none" stroke="#c48f70" stroke-width="1.4"/>
        <path class="mouth" d="M47 63.5Q52 65 57 63Q53 68 47 63.5Z" fill="#9c4a4c"/>
        <Headset/>
      </g>
      <rect
        x="62"
        y="81"
        width="20"
        height="24"
        rx="2"
        fill="#f4ecdd"
        transform="rotate(12 70 90)"
      />
      <path d="M67 86L79 88.5M66 90L78 92.5" stroke="#8794b0"/>
    </svg>
    <figcaption>"Win Aldous"</figcaption>
  </figure>
}

pub view Sione(is_speaking: Bool) {
  <figure class="sione" class.speaking={is_speaking}>
    <svg viewBox="0 0 100 100" aria-hidden="true">
      <path d="M2 102Q4 73 50 72T98 102Z" fill="#4f7595"/>
      <g class="head">
        <ellipse cx="50" cy="37" rx="24" ry="20" fill="#8e8a8c"/>
        <ellipse cx="51" cy="51" rx="23" ry="24" fill="#b07a52"/>
        <path d="M28 41Q30 21 52 22T74 40Q66 30 52 31T28 41Z" fill="#8e8a8c"/>
        <path
          d="M39 43Q44 39 48 42M57 42Q62 39 66 43"
          fill="none"
          stroke="#ddd8d6"
          stroke-width="2.6"
        />
        <path d="M73 47L80 37" stroke="#ffd479" stroke-width="3"/>
        <Eyes/>
        <ellipse cx="53" cy="56" rx="5.5" ry="3.8" fill="#98633f"/>
        <path class="mouth" d="M46 65Q53 66 59 64.5Q53 71 46 65Z" fill="#5a2b24"/>
        <path d="M41 64Q45 57 53 60Q61 57 65 63Q58 65 53 63Q48 65 41 64Z" fill="#ddd8d6"/>
        <Headset/>
      </g>
      <g fill="none" stroke-width="11">
        <path d="M29 74Q50 88 72 74M64 80L67 104" stroke="#d9604c"/>
        <path class="stripes" d="M29 74Q50 88 72 74M65 87L67 104" stroke="#ffd479"/>
      </g>
    </svg>
    <figcaption>"Sione Taufa"</figcaption>
  </figure>
}

view Eyes() {
  <g class="eyes" fill="#2b1a14">
    <circle cx="45" cy="49" r="2.1"/>
    <circle cx="61.5" cy="49" r="2.1"/>
  </g>
}

view Headset() {
  <path d="M27 46Q23 18 52 18M28 56Q30 68 41 67" fill="none" stroke="#2c2629" stroke-width="2.4"/>
  <rect x="22" y="42" width="10" height="17" rx="5" fill="#2c2629"/>
  <circle cx="41" cy="67" r="3" fill="#2c2629"/>
}
