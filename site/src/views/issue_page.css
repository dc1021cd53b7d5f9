article { display: grid; grid-template-columns: minmax(0, 1fr); gap: 1rem; }
header { display: flex; flex-wrap: wrap; gap: 0.25rem 1rem; align-items: center; justify-content: space-between; }
.kicker { display: flex; gap: 0.5rem; align-items: center; margin: 0; }
h1 { width: 100%; margin: 0; font-size: clamp(1.5rem, 3vw, 2.1rem); line-height: 1.15; overflow-wrap: anywhere; }
.tags { display: flex; flex-wrap: wrap; gap: 0.3rem; width: 100%; margin: 0.25rem 0 0; }
.tags:empty { display: none; }

.details {
  display: grid;
  grid-template-columns: repeat(auto-fit, minmax(min(22rem, 100%), 1fr));
  gap: 2rem 2.5rem;
  align-items: start;
  margin-top: 1rem;
}
