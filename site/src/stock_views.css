.stock { flex-wrap: wrap; --gap: 0.35rem }

/* The packs stand on a board. They get narrower if there are many. */
.shelf {
  display: flex;
  align-items: end;
  gap: 0.3rem;
  height: 3.25rem;
  padding-inline: 0.4rem;
  border-bottom: 4px solid var(--board);
  border-radius: 0 0 2px 2px;
}
.shelf small { color: var(--muted-foreground) }

.pack { position: relative; flex: 0 1 2rem; height: 2rem; border-radius: 3px 3px 0 0 }
.pack.spare { background: linear-gradient(var(--tape), var(--tape)) top / 25% 45% no-repeat, var(--cardboard) }
.pack.listed, .pack.coming { border: 1.5px dashed var(--muted-foreground); border-bottom: 0 }
.pack.coming { border-color: var(--primary-text); background: var(--primary-wash) }

/* The pack in use has its flaps up. */
.pack.in-use { flex-shrink: 0; margin-inline: 0.25rem 0.45rem; border-radius: 0; background: var(--cardboard) }
.pack.in-use::before, .pack.in-use::after {
  content: "";
  position: absolute;
  bottom: 100%;
  width: 45%;
  height: 0.55rem;
  background: var(--tape);
  transform-origin: bottom;
}
.pack.in-use::before { left: 0; transform: skewX(35deg) }
.pack.in-use::after { right: 0; transform: skewX(-35deg) }
