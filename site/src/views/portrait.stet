// A drawing of the lander during one burn. Its tank is solid up to what will be left, and faint up
// to what there was at ignition. The plume grows with the share of the lander that's burned.

const stars = [
  (18, 24), (52, 66), (34, 118), (70, 16), (186, 20), (226, 88), (200, 122), (8, 80), (166, 8),
]

pub view Portrait(percent_before: F64, percent_after: F64, percent_burned: F64, has_payload: Bool) {
  <svg viewBox="0 0 248 192" preserveAspectRatio="xMidYMax meet" aria-hidden="true">
    <Scenery/>
    <g transform="translate(124 66)">
      <g class="plume" style.scale="1 {(percent_burned / 100.0).sqrt()}">
        <path d="M-10 52 Q-20 84 0 142 Q20 84 10 52 Z" class="propellant" opacity="0.55"/>
        <path d="M-6 52 Q-9 74 0 112 Q9 74 6 52 Z" fill="#fff3d6"/>
      </g>
      <rect
        class="payload"
        class.gone={not has_payload}
        x="-17"
        y="-53"
        width="34"
        height="18"
        rx="3"
      />
      <Frame/>
      <Level percent={percent_before} class="propellant before"/>
      <Level percent={percent_after} class="propellant after"/>
      <circle r="27" fill="none" stroke="#d5dae4" stroke-width="1.5"/>
    </g>
  </svg>
}

view Level(percent: F64, ...circle) {
  <circle r="27" style.clip-path="inset({(100.0 - percent).round()}% 0 0)" .../>
}

view Frame() {
  <g class="struts">
    <path d="M-36 4 L-62 66 M-28 32 L-57 54 M-70 67 H-54"/>
    <path d="M36 4 L62 66 M28 32 L57 54 M70 67 H54"/>
    <path d="M30 -28 L43 -44 M35 -52 Q39 -40 52 -39 M-38 -10 H-45 M-45 -15 V-5"/>
  </g>
  <path d="M-5 34 Q-10 42 -12 53 H12 Q10 42 5 34 Z" fill="#aab4cc"/>
  <path class="hull" d="M-24 -34 H24 L38 -18 V20 L26 34 H-26 L-38 20 V-18 Z"/>
  <circle r="27" fill="#0d1324"/>
}

view Scenery() {
  for at, star in stars key at {
    <circle cx={star.0} cy={star.1} r={0.6 + F64(at % 3) * 0.25} fill="#c6cde0"/>
  }
  <circle cx="214" cy="44" r="9" fill="#4b86dd"/>
  <circle cx="218" cy="47" r="9" fill="#060912"/>
  <ellipse cx="124" cy="232" rx="720" ry="64" fill="#252c3f"/>
  <g fill="#1a2031">
    <ellipse cx="48" cy="179" rx="20" ry="3"/>
    <ellipse cx="196" cy="183" rx="28" ry="4"/>
    <ellipse cx="140" cy="174" rx="9" ry="1.5"/>
  </g>
}
