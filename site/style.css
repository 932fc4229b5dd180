@import "stet/look";

/* The build works out the page's colors from this one. `stet doc PAGE-PARTS.look` has the other settings, and the classes. */
@palette { color: #2f6b3c }

main.flow > form.card { max-width: 32rem }
.cards { display: grid; gap: 1rem; grid-template-columns: repeat(auto-fill, minmax(min(100%, 19rem), 1fr)) }
.fields { display: grid; gap: .75rem; grid-auto-flow: column; grid-auto-columns: minmax(0, 1fr) }

/* Signing in */
.doorway { padding-top: 12vh }
.doorway > .brand { display: flex; gap: .5rem; align-items: center; justify-content: center; font-size: 1.4rem; font-weight: 650; color: var(--primary-text); text-decoration: none }
.sign-in { width: 100%; max-width: 24rem; margin-inline: auto }
.signed-out { visibility: hidden }
.sign-in-again { width: 26rem; border: 0; background: none; box-shadow: none }
.sign-in-again[open] { display: grid; gap: 1rem }
.sign-in-again > .row { order: -1 }
.sign-in-again::backdrop { background: var(--background) }
fieldset[name=code] { display: contents }
