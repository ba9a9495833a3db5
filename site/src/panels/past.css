form { gap: 0.7rem; }
form > button { width: 100%; }
form > small { margin: 0; }
.record { display: grid; gap: 0.8rem; }
.record p { max-width: 46rem; margin: 0; font-size: 0.85rem; }

ul {
  display: grid;
  grid-template-columns: repeat(auto-fill, minmax(11.6rem, 1fr));
  gap: 0 1.25rem;
  margin: 0;
  padding: 0;
}

li { display: flex; justify-content: space-between; align-items: center; margin: 0; border-bottom: 1px solid var(--border); }
li b { margin-right: 0.25rem; color: light-dark(#9a4d1c, #e2985f); }
li small { display: block; }
.blur { max-width: 20rem; }
