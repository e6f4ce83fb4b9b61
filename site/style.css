@import "stet/look";

@palette { color: #e9bd62; gray: warm }

:root {
  --serif: "Iowan Old Style", "Palatino Linotype", Palatino, "Book Antiqua", Georgia, "Liberation Serif", serif;
  --font-sans: var(--serif);
  --font-heading: var(--serif);
  --font-size: 17px;
  --radius: 10px;

  --night: #17111f;
  --desk: #241a30;
  --rim: #ffffff1f;
  --candle: #f4e9d2;
  --dusk: #bcaecb;
  --gold: #e9bd62;
  --paper: #f7ecd2;
  --paper-back: #eddcb9;
  --crease: #a98d5c;
  --print: #2b2018;
  --rubric: #a8321f;
  --pen: #24499c;
  --graphite: #5a5652;
  --leather: #7a2f4f;
  --magic: #0b8a7d;
}

@media screen {
  :root { color-scheme: dark }

  body {
    min-height: 100dvh;
    color: var(--candle);
    background:
      radial-gradient(60rem 34rem at 30% 28%, #4a2c5566, transparent),
      radial-gradient(40rem 30rem at 90% 0%, #6b452644, transparent),
      var(--night);
    font-variant-numeric: lining-nums;
  }
}

.workshop {
  /* These recolor the controls that come with Stet's look. */
  --background: var(--desk);
  --card: #30233f;
  --popover: #30233f;
  --muted: #3a2b4c;
  --secondary: #3a2b4c;
  --accent: #3a2b4c;
  --border: #ffffff2e;
  --foreground: var(--candle);
  --muted-foreground: var(--dusk);

  max-width: 88rem;
  color: var(--candle);
  background: none;
  margin-inline: auto;
  padding: 0.7rem clamp(0.6rem, 2vw, 1.6rem) 2rem;
}

.masthead {
  display: flex;
  flex-wrap: wrap;
  align-items: center;
  justify-content: space-between;
  gap: 0.4rem 1.5rem;
  margin-bottom: 0.7rem;

  h1 {
    margin: 0;
    font-size: clamp(1.35rem, 2.3vw, 1.8rem);
    font-weight: 500;
    font-style: italic;
    letter-spacing: 0;
    color: var(--gold);
  }

  .extras { display: flex; align-items: center; gap: 0.7rem; margin-inline-end: auto }
  a { color: var(--dusk); font-size: 0.95rem }

  [role="tab"] {
    flex-direction: column;
    gap: 0;
    height: auto;
    padding: 0.25rem 0.7rem;
    line-height: 1.2;
    font-size: 0.95rem;
    color: var(--dusk);
  }

  [role="tab"][aria-selected="true"] { color: var(--gold) }
  small { font-size: 0.75rem; color: inherit }
}

.desk {
  display: grid;
  grid-template-columns: minmax(0, 1fr);
  gap: 0.7rem 0.9rem;
}

@media (min-width: 60.01rem) {
  .desk { grid-template-columns: minmax(0, 1fr) clamp(21rem, 33%, 28rem) }
  .desk.bound { grid-template-columns: repeat(2, minmax(0, 1fr)) }
}

.bench {
  display: flex;
  flex-direction: column;
  min-width: 0;
  padding: 0.6rem clamp(0.4rem, 1.5vw, 1rem) 0.9rem;
  border: 1px solid var(--rim);
  border-radius: 16px;
  background: var(--desk);
  box-shadow: 0 12px 40px #0006;

  > header {
    display: flex;
    flex-wrap: wrap;
    align-items: center;
    gap: 0 0.3rem;
    min-height: 2rem;
  }

  /* Its width doesn't follow its words, so the sheet stays still as pages are placed. */
  .sheet-name { display: flex; flex: 1 1 25rem; align-items: center; gap: 0.7rem }
  .sheet-name h2 { margin: 0; line-height: 1.1 }
  .sheet-actions { display: flex; flex-wrap: wrap; gap: 0 0.3rem; margin-inline-start: auto }
  .actions { --gap: 0.4rem; justify-content: center; padding-top: 0.6rem }
  h2 { margin: 0 auto 0 0; font-size: 1.05rem; font-weight: 500; letter-spacing: 0; color: var(--gold) }
  h2 small { display: inline-block; margin-inline-start: 0.5rem; font-size: 0.85rem; color: var(--dusk) }
}

@media screen and (max-width: 60rem) {
  body { background: var(--night) }
}

/* This keeps the masthead to one row in a window that's 1024 wide. */
@media (min-width: 60.01rem) and (max-width: 68rem) {
  .masthead { column-gap: 0.5rem }
  .masthead .extras { gap: 0.2rem }
  .masthead .extras svg { display: none }
}

@media (max-width: 36rem) {
  .masthead { column-gap: 0.6rem }
  .masthead h1 { font-size: 1.25rem }
  .masthead .extras { flex: auto; justify-content: space-between }
  .masthead a, .masthead button { font-size: 0.85rem }
  .masthead [role="tablist"] { justify-content: space-between; gap: 0; width: 100% }
  .masthead [role="tab"] { padding-inline: 0.2rem; font-size: 0.85rem }
  .bench h2 { font-size: 0.95rem; line-height: 1.1 }
  .bench h2 small { display: block; margin: 0; font-size: 0.78rem }
  .bench > header { padding: 0 0 0.3rem 0.3rem }
  .bench .sheet-name { justify-content: space-between }
  .bench .sheet-actions { justify-content: space-between; width: 100%; padding-top: 0.3rem }
  .bench > header button { padding-inline: 0.35rem; font-size: 0.85rem }
}

@page { size: portrait; margin: 10mm }

@media print {
  :root, body { background: none }
  .workshop { display: none }

  /* Stet's look leaves room under the page for a notice, though the notice isn't printed. */
  body { padding: 0 }
}
