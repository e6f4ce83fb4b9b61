/* There's room for four rows of pairs, so the arrows don't shift under the pointer as this fills. */
.ledger { align-content: center; min-height: 8.2rem; text-align: center }
p { margin: 0 0 0.35rem; color: var(--dusk); font-size: 0.9rem }
ul, ol { margin: 0; padding: 0; list-style: none }
li { margin: 0 }

.meetings { display: flex; flex-wrap: wrap; justify-content: center; gap: 0.2rem }
.meetings li { padding: 0 0.45rem; border: 1px solid var(--rim); border-radius: 1rem; font-size: 0.82rem; line-height: 1.3rem }

.reading { display: grid; grid-template-columns: repeat(8, minmax(0, 1fr)); gap: 0.15rem }

.reading button {
  display: grid;
  justify-content: stretch;
  gap: 0;
  width: 100%;
  padding: 0.15rem 0;
  border: 1px dashed var(--dusk);
  border-radius: 5px;
  line-height: 1.1;
  text-align: center;
  white-space: nowrap;
}

.reading small { color: inherit; font-size: 0.68rem }
.ledger .right { border: 1px solid #4fc9a8; background: #4fc9a822; color: #b6f2e0 }
.ledger .wrong { border: 1px solid #ff8577; background: #ff857722; color: #ffc7c0 }
