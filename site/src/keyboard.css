.keyboard { position: relative; height: 7.5rem; border-top: 6px solid #6d4020; border-radius: 4px }

button {
  position: absolute;
  top: 0;
  display: flex;
  flex-direction: column;
  align-items: center;
  justify-content: end;
  gap: 0;
  min-width: 0;
  padding: 0 0 0.4rem;
  border-radius: 0 0 8px 8px;
  font: 600 1.05rem/1.35 var(--font-heading);
  translate: -50% 0;
  touch-action: none;
  user-select: none;
}

/* As on most hurdy-gurdies, the naturals are dark and the sharps are pale. */
.natural {
  width: 11.3%;
  height: 100%;
  color: var(--ivory);
  background: linear-gradient(#1d1511, #3c2e25);
  box-shadow: inset 0 -4px #120c09, 0 0 0 1px #57422f;
}
.accidental {
  z-index: 1;
  width: 8%;
  height: 50%;
  color: #2a1a0e;
  background: linear-gradient(#cdbd9d, var(--ivory));
  box-shadow: inset 0 -3px #a8966f, 0 3px 5px #0008;
  font-size: 0.9rem;
}
button[aria-pressed="true"] { color: #2a1a0e; background: var(--brass); box-shadow: inset 0 5px 8px #0007 }
button.next { box-shadow: inset 0 0 0 3px var(--hit) }
