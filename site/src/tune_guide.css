.tune-guide { display: flex; align-items: center; gap: 0.75rem; height: 3rem; margin-top: 0.75rem }
select { flex: none; width: auto; border-color: #6b4e2a; background-color: var(--panel) }
p { margin: 0; color: var(--faint); font: italic 1rem var(--font-heading) }

ol {
  flex: 1;
  display: flex;
  margin: 0;
  padding: 0;
  overflow: hidden;
  list-style: none;
  mask-image: linear-gradient(to right, black 55%, transparent);
}
li { flex: none; display: grid; justify-items: center; width: 2.6rem; margin: 0; padding: 0.25rem 0; border-radius: 8px }
li:first-child { color: #14210f; background: var(--hit) }
b { font: 600 1.05rem/1.3 var(--font-heading) }
small { min-width: 1.2rem; padding: 0 2px; border: 1px solid; border-radius: 4px; color: inherit; font-size: 0.7rem; line-height: 1.4; text-align: center; opacity: 0.75 }

@media (pointer: coarse) {
  small { display: none }
}
