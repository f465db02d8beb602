.chain { display: inline-flex; flex-wrap: wrap; align-items: center; gap: 0.125rem 0.3rem; font-size: 0.8125rem }
.stretches { display: grid; grid-template-columns: minmax(6.5rem, max-content) 1fr; gap: 0.4rem 0.75rem; margin: 0; padding: 0; font-size: 0.8125rem }
.stretches > li { display: grid; grid-column: 1 / -1; grid-template-columns: subgrid; align-items: baseline; margin: 0 }
