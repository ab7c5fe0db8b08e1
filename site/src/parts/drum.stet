// A washer's porthole. It only illustrates, so everything that it shows is also said in words.
import ../rules/wash { Wash }

// `level` is the share of the machine's water capacity that's in use.
pub view Drum(level: F64 = 0.0, is_loaded: Bool = false, is_turning: Bool = false) {
  <svg viewBox="-100 -100 200 200" aria-hidden="true" class.turning={is_turning}>
    <circle r="100" fill="#0e1730"/>
    <g class="basket">
      for radius in [24, 42, 60, 76] {
        <circle class="holes" r={radius} pathLength={radius / 2}/>
      }
      if is_loaded {
        <g transform="translate(-34 30) rotate(58)"><Jeans color="#3558a8"/></g>
        <g transform="translate(36 26) rotate(-38)"><Jeans color="#27448c"/></g>
        <g transform="translate(0 -4) rotate(12)"><Jeans color="#4a72c4"/></g>
      }
    </g>
    <g class="water" style.transform="translateY({92.0 - level * 150.0}px)">
      <path d="M-200 0 q25 -9 50 0 t50 0 t50 0 t50 0 t50 0 t50 0 t50 0 t50 0 V200 H-200 Z"/>
    </g>
    <path class="glint" d="M-62 -34 A71 71 0 0 1 -22 -67"/>
    <circle r="92" fill="none" stroke="#c5ccd8" stroke-width="18"/>
    <circle r="83" fill="none" stroke="#7d8799" stroke-width="3"/>
    <circle class="rivets" r="92" pathLength="8"/>
  </svg>
}

pub view LoadedDrum(wash: Wash) {
  liters = if wash.is_filled() { wash.contents().liters } else { 0 }

  <Drum
    level={F64(liters) / F64(wash.job.machine.max_liters)}
    is_loaded
    is_turning={wash.stage is :running}
  />
}

view Jeans(color: Literal) {
  <path d="M-17 -34 H17 L23 38 H6 L0 -8 L-6 38 H-23 Z" fill={color} stroke="#0e1730"/>
  <path class="stitches" d="M-17 -28 H17 M0 -28 V-12 M-8 -28 q0 9 -10 9 M8 -28 q0 9 10 9"/>
}
