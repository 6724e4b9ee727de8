.masthead, .title-bar { position: sticky; top: 0; z-index: 5; display: flex; align-items: center }
.title-bar { flex: auto; flex-wrap: wrap; gap: .5rem; padding: .55rem 1rem }
.masthead { color: #fff }
.masthead, .masthead > :global(*) { background: #1b3049 }
.masthead hgroup { display: flex; flex-wrap: wrap; gap: 0 1rem; align-items: baseline; margin-right: auto }
.masthead h1 { margin: 0; font-size: 1.5rem }
.masthead h1 span { color: #f2b13c; font-style: italic; font-weight: 400 }
.masthead p { margin: 0; color: #c3cfdd }
.masthead :global(button) { color: inherit }
.masthead :global(button:hover:enabled) { background: #fff2 }

main {
  display: grid;
  grid-template:
    "options verdict sections" auto
    "options work sections" 1fr / 18.5rem minmax(0, 1fr) 22rem;
  gap: .85rem;
  align-items: start;
  max-width: 110rem;
  margin: auto;
  padding: .85rem;
}
main > :global(.options) { grid-area: options }
main > :global(.verdict) { grid-area: verdict }
main > :global(.sections) { grid-area: sections }
main > :global(.work) { grid-area: work }

/* The controls stay at hand while the map scrolls. */
@media screen and (width >= 78rem) {
  main > :global(.options), main > :global(.sections) {
    position: sticky;
    top: 3.95rem;
    max-height: calc(100dvh - 4.8rem);
    overflow-y: auto;
  }
}

@media (width < 78rem) {
  /* The file buttons get a row of their own, which scrolls away while Undo and Redo stay. */
  .masthead { display: contents }
  main { grid-template: "verdict sections" auto "work sections" auto "work options" 1fr / minmax(0, 1fr) 22rem }
}

@media (width < 50rem) {
  main { grid-template: "verdict" "work" "sections" "options" / minmax(0, 1fr); padding: .6rem .5rem }
  .title-bar { gap: 0; padding: .3rem .4rem .3rem .7rem }
  .masthead h1 { font-size: 1.15rem }
  .masthead p, .title-bar button :global(svg) { display: none }
  .masthead :global(button) { padding-inline: .55rem }
}
