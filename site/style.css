@import "stet/look";

/* Leaf green on paper, with blue for water. */
@palette { color: #2f6b3c }

:root {
  --font-size: 15px;
  --font-heading: "Iowan Old Style", Charter, Georgia, serif;
  --background: light-dark(#f8f7f0, #121612);
  --secondary: light-dark(#e4eadc, #273026);
  --water: light-dark(#1f74ad, #6db8e8);
  --fine: light-dark(#3f8a4f, #6fbf7f);
  --thirsty: light-dark(#d8940f, #e8b04a);
  --parched: light-dark(#bb3e1e, #f0805f);
}

main.flow > form.card { max-width: 32rem }
.cards { display: grid; gap: 1rem; grid-template-columns: repeat(auto-fill, minmax(min(100%, 19rem), 1fr)) }
.fields { display: grid; gap: .75rem; grid-auto-flow: column; grid-auto-columns: minmax(0, 1fr) }
dialog { text-align: start; white-space: normal }
main.flow > section { border-top: 1px solid var(--border) }
.people li { flex-wrap: wrap }
.people li > div { flex: 1 1 16rem }
.rule dt { margin-top: 1.25rem; font-size: 1.05rem; font-weight: 650; color: var(--primary-text) }

/* Signing in */
.doorway { padding-top: 12vh }
.doorway > .brand { display: flex; gap: .5rem; align-items: center; justify-content: center; font-size: 1.4rem; font-weight: 650; color: var(--primary-text); text-decoration: none }
.sign-in { width: 100%; max-width: 24rem; margin-inline: auto }
.signed-out { visibility: hidden }
.sign-in-again { width: 26rem; border: 0; background: none; box-shadow: none }
.sign-in-again[open] { display: grid; gap: 1rem }
.sign-in-again > .row { order: -1 }
.sign-in-again::backdrop { background: var(--background) }
fieldset[name=code] { display: contents }

/* The log */
.log-and-summary { display: grid; gap: 1.5rem 2.5rem; grid-template-columns: minmax(0, 1fr); align-items: start }
@media (min-width: 60rem) {
  .log-and-summary { grid-template-columns: minmax(0, 1fr) 30rem }
  .summary { order: 1 }
}
.log-and-summary > section > header { display: flex; align-items: center; justify-content: space-between; gap: 1rem; min-height: 2.5rem }
.log select { width: auto }
.entries { list-style: none; margin: 0 0 1rem; padding: 0 }
.entries > li { margin: 0 }
.entries h3 { margin: 1rem 0 0; padding-bottom: .35rem; font-size: .8rem; color: var(--muted-foreground) }
.entry { display: grid; grid-template-columns: auto minmax(0, 1fr) auto; gap: .75rem; padding: .6rem .25rem; border-top: 1px solid var(--border); color: inherit; text-decoration: none; overflow-wrap: anywhere }
.entry p { margin: 0 }
.entry q { display: block; font-style: italic }
.entry small { display: flex; flex-wrap: wrap; align-items: center; gap: .15rem .5rem; color: var(--muted-foreground) }
.entry .amount { font-weight: 600; white-space: nowrap }
.late { display: inline-flex; align-items: center; gap: .2rem }
a.entry:hover { background: var(--muted) }
.struck strong, .struck .amount { text-decoration: line-through; color: var(--muted-foreground) }
.versions { display: grid; gap: .75rem; max-width: 44rem; margin-inline: 0; padding: 0; list-style: none }
.versions > li { display: grid; gap: .5rem; margin: 0; padding: 1rem 1rem .4rem }
.versions > li > * { margin: 0 }
.superseded { background: none; border-style: dashed; box-shadow: none }
.mark { --tone: var(--water); display: grid; place-items: center; width: 2.1rem; height: 2.1rem; border-radius: 50%; color: var(--tone); background: color-mix(in oklab, var(--tone) 14%, transparent) }
.mark.run { --tone: var(--fine) }
.mark.dump { --tone: var(--muted-foreground) }
.mark.rain { color: var(--background); background: var(--water) }

/* Trucks */
.fleet { grid-template-columns: repeat(auto-fit, minmax(min(100%, 17rem), 1fr)) }
.truck { display: flex; flex-direction: column; gap: .65rem; padding: .9rem 1rem }
.truck > *, .truck header > * { margin: 0 }
.truck header { display: flex; align-items: baseline; justify-content: space-between; gap: .5rem }
.truck header p { color: var(--muted-foreground); white-space: nowrap }
.truck header strong { color: var(--foreground); font-size: 1.15rem }
.truck .buttons { display: grid; gap: .4rem; grid-template-columns: 1fr 1fr 1fr auto; margin-top: auto }
.truck .buttons > * { min-height: 2.5rem; padding-inline: .5rem }
.next-stop { overflow-wrap: anywhere }
.next-stop span { display: inline-block }
.gauge { height: .8rem; border-radius: 1rem; overflow: hidden; background: color-mix(in oklab, var(--water) 14%, transparent) }
.gauge > div { height: 100%; background: var(--water); transition: width .5s }
form output { font-weight: 600; color: var(--water) }

/* Thirst */
.fine { --level: var(--fine) }
.thirsty { --level: var(--thirsty) }
.parched { --level: var(--parched) }

/* Each level has its own shape too, for those who can't tell the colors apart. */
.dot { display: inline-block; width: .6rem; height: .6rem; margin-inline-end: .45rem; border-radius: 50%; background: var(--level) }
.dot.fine { background: none; border: 2px solid var(--level) }
.dot.parched { border-radius: 1px; rotate: 45deg; scale: .85 }

.summary { display: grid; gap: .5rem; padding: .75rem 1rem 1rem; grid-template-columns: minmax(0, 1fr) }
.summary > *, .summary p { margin-block: 0 }
.summary :is(th, td) { min-width: 0; padding-inline: .3rem }
.summary :is(th, td):first-child { padding-inline-start: 0 }
.summary :is(th, td):last-child { padding-inline-end: 0 }
.summary .total strong { font-size: 1.6rem; color: var(--water) }
.summary td { padding-block: .5rem }
.summary td small { display: block; white-space: nowrap; color: var(--muted-foreground) }
@media (max-width: 24rem) { .summary td small { white-space: normal } }
.summary header > div { text-align: end }
.trucks-due { font-size: .85rem; color: var(--water); overflow-wrap: anywhere }
.trucks-due svg { margin-inline-end: .3rem }
.thirstiest { font-size: .9rem; white-space: nowrap }
.loads { font-size: 1.1rem }
.footnote { font-size: .85rem; color: var(--muted-foreground) }

/* Where next */
.where-next { display: grid; gap: 1.5rem 2.5rem; grid-template-columns: repeat(auto-fit, minmax(min(100%, 24rem), 1fr)); align-items: start }
.stop, .taken { padding: .9rem 1rem .25rem }
:is(.stop, .taken) > *, :is(.stop, .taken) h3, .where-next header h2 { margin: 0 }
.round { display: grid; gap: .6rem; grid-template-columns: minmax(0, 1fr); margin: 0; padding: 0; list-style: none }
.taken { margin: 0; border-inline-start: 4px solid var(--water); overflow-wrap: anywhere }
.taken > p { margin-bottom: .5rem }
.taken.done { border-inline-start-color: var(--border); background: none; box-shadow: none }
.stop > button { width: 100%; min-height: 2.5rem; margin-block: .25rem .75rem }
.stop.best { border-color: var(--primary); box-shadow: 0 0 0 1px var(--primary) }
.map { display: grid; gap: .5rem; margin: 0 }
.map p { margin: 0 0 .25rem }
.map svg { width: 100%; height: auto; border: 1px solid var(--border); border-radius: var(--radius); background: color-mix(in oklab, var(--fine) 8%, var(--card)) }
.map text { font-size: 13px; text-anchor: middle; fill: var(--foreground) }
.map .figure { font-weight: 700 }
.map .faint { fill: var(--muted-foreground) }
.map .place circle { fill: color-mix(in oklab, var(--level) 28%, var(--card)); stroke: var(--level); stroke-width: 2 }
.map .route { stroke: var(--water); stroke-width: 3; stroke-dasharray: 2 7; stroke-linecap: round }
.map .pin path { fill: var(--water); stroke: var(--card) }
.map .pin circle { fill: var(--card) }

/* Rounds */
main.flow > form.planner { max-width: none }
.planner > :is(h2, p), .rounds h2, .plan :is(h3, ol) { margin-block: 0 }
.quotas { display: grid; gap: .75rem; grid-template-columns: repeat(auto-fill, minmax(7.5rem, 1fr)); align-items: end }
.rounds { align-items: start }
.quotas, .rounds h2, .plan { overflow-wrap: anywhere }

/* Parks and trees */
.park { display: grid; grid-template-rows: auto auto 1fr auto }
.park > * { margin: 0 }
.park .needs { font-weight: 600 }
.dots { display: flex; flex-wrap: wrap; gap: .45rem 0; align-content: start; padding-block: 1rem }
:is(.stretches, .plantings) :is(th, td):first-child { text-align: start }
:is(.stretches, .plantings) th:first-child button { flex-direction: row }
.row-buttons { display: inline-flex }
@media (max-width: 48rem) { .row-buttons > button { width: 44px; height: 44px } }
.tiles { display: grid; gap: .3rem; grid-template-columns: repeat(auto-fill, minmax(4rem, 1fr)) }
.tile { padding: .45rem .25rem; border-radius: .35rem; text-align: center; font-size: .85rem; font-variant-numeric: tabular-nums; overflow-wrap: anywhere; color: var(--foreground); text-decoration: none; background: color-mix(in oklab, var(--level) 16%, var(--card)) }
.chart { display: flex; align-items: end; gap: clamp(1px, .5vw, .4rem); margin-inline: 0; padding: 0; list-style: none; font-size: clamp(.6rem, 1.5vw, .8rem); text-align: center }
.chart li { flex: 1; min-width: 0; max-width: 6rem; margin: 0 }
.chart div { min-height: 2px; border-radius: .2rem .2rem 0 0; background: var(--level) }
