<style>
/* Without its animation, everything looks as it does at the end, so a viewer that can't animate
   shows the finished working. An element starts at --t, and a passing one lasts for --d. */
svg { font-family: "Trebuchet MS", "Liberation Sans", Arial, sans-serif; fill: #26324a }
.desk { fill: #f3efe6 }
.card { fill: #fff; stroke: #d9d2c3 }
.grid { fill: none; stroke: #dbe7f3 }
.title { font-size: 30px; font-weight: bold }
.heading { font-size: 17px; font-weight: bold; fill: #fff }
.words { font-size: 17px }
.correct { color: #1d7a55 }
.pupil { color: #b8402f }
.tab { fill: currentColor }

.figure { font-size: 32px; text-anchor: middle; transform-box: fill-box; transform-origin: center;
  animation: write .35s var(--t) backwards }
.pencil { fill: #1f56a8 }
.placeholder { fill: #8aa2c6 }
.carry, .borrow { font-size: 21px; font-weight: bold }
.carry { fill: #d9640a; --grown: 1.5 }
.borrow { fill: #7b3fb3 }
.floats { paint-order: stroke; stroke: #fff; stroke-width: 4px; stroke-linejoin: round;
  animation: float 1.5s var(--t) ease-in-out backwards, sway 1.5s var(--t) ease-in-out }

.line { fill: none; stroke: #26324a; stroke-width: 2.5; stroke-linecap: round; stroke-dasharray: 1 2;
  animation: draw .35s var(--t) backwards }
.cross { stroke: #7b3fb3; stroke-width: 2 }
.box { stroke: currentColor; stroke-width: 3; animation-duration: .6s }
.focus { fill: #ffe680; fill-opacity: .6 }

.disputed { fill: #e5382a; fill-opacity: .08; stroke: #e5382a; stroke-width: 2.5;
  animation: pulse 1s var(--t) 5 }
.banner { fill: #e5382a }

.lasting { animation: fade .25s var(--t) backwards }
.passing { opacity: 0; animation: show var(--d) var(--t) }

.rod { opacity: 0; animation: lend 3s var(--t) ease-in-out }
.rod rect { fill: #7b3fb3; stroke: #fff; stroke-width: .8; transform-box: fill-box;
  transform-origin: center; animation: burst 3s var(--t) ease-out }

.button rect { fill: #fff; stroke: #b9b09c }
.button text { font-size: 14px; text-anchor: middle }
.button { cursor: pointer; user-select: none }
svg:has(#hold:hover) * { animation-play-state: paused !important }
svg:has(#replay:active) * { animation-name: none !important }

@keyframes fade { from { opacity: 0 } }
@keyframes show { from, to { opacity: 1 } }
@keyframes pulse { 50% { fill-opacity: .35; stroke-width: 5 } }
@keyframes write { from { opacity: 0; transform: scale(1.5) } }
@keyframes draw { from { stroke-dashoffset: 1; opacity: 0 } 5% { opacity: 1 } }
@keyframes float {
  from { opacity: 0 }
  10% { opacity: 1 }
  from, 30% { transform: translate(var(--x), var(--y)) scale(var(--grown, 1)) }
}
@keyframes sway { 30%, to { translate: 0 } 65% { translate: -20px } }
@keyframes lend {
  from { opacity: 0; transform: translate(var(--x), var(--y)) scale(.2) }
  18%, 26% { opacity: 1; transform: translate(var(--x), 0) }
  44%, 84% { opacity: 1; transform: none }
  to { opacity: 0; transform: translate(0, var(--fall)) scale(.3) }
}
@keyframes burst {
  48% { transform: none; fill: #7b3fb3 }
  62%, to { transform: translate(var(--dx), var(--dy)) scale(1.25); fill: #e8930c }
}
</style>
