svg { display: block; width: 100%; height: auto; border-radius: 50%; box-shadow: 0 6px 18px #0005 }
.holes, .rivets, .glint { fill: none; stroke-linecap: round }
.holes { stroke: #34436b; stroke-width: 3; stroke-dasharray: 0 1 }
.rivets { stroke: #b8732b; stroke-width: 7; stroke-dasharray: 0 1 }
.glint { stroke: #fff4; stroke-width: 5 }
.stitches { fill: none; stroke: var(--thread); stroke-dasharray: 2.5 1.5 }
.water { fill: var(--fresh-water); opacity: 0.5; transition: transform 1.2s ease-in-out }

@media (prefers-reduced-motion: no-preference) {
  .turning .basket { animation: turn 3.5s linear infinite }
  .turning .water path { animation: slosh 1.4s linear infinite }
}

@keyframes turn { to { transform: rotate(1turn) } }
@keyframes slosh { to { transform: translateX(100px) } }
