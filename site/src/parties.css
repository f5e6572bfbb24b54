.parties { display: grid; gap: 0.6rem }
section { container-type: inline-size; display: grid; gap: 0.2rem }
h3 { margin: 0; font-size: 1.1rem }
p { margin: 0 }

.party-list { display: grid; grid-template-columns: repeat(3, minmax(0, 1fr)); gap: 0.4rem }

.party {
  display: grid;
  grid-template-rows: 1fr auto auto;
  place-items: center;
  gap: 0.25rem;
  padding: 0.5rem 0.2rem;
  border: 2px solid transparent;
  border-radius: 0.7rem;
  background: #f4ead4;
  text-align: center;
  white-space: normal;
}

.party:hover { background: #f9e6b0 }
.party[aria-current="true"] { border-color: var(--ink) }
strong { font: 700 0.95rem / 1.15 var(--font-heading) }

form { display: grid; grid-template-columns: repeat(4, minmax(0, 1fr)); gap: 0.4rem; max-width: none }
form > * { align-self: end; width: 100%; margin: 0 }

/* The refusal's one line is kept for it, so that no button moves when it comes or goes. That line
   is also the gap above "Recent". The look would lift an empty alert out, and over the controls. */
form p {
  position: static;
  grid-column: 1 / -1;
  min-height: 1lh;
  margin-block: -0.25rem -0.6rem;
  font-size: min(0.875rem, 5.2cqw);
  line-height: 1rem;
}

@media (max-width: 44rem) {
  form { grid-template-columns: repeat(2, minmax(0, 1fr)) }

  /* "Unaided" may need a line under the crowns here, so the rest closes up. */
  .party { gap: 0.1rem; padding-block: 0.3rem; line-height: 1.15 }
}
