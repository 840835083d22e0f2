.lots { display: inline-flex; flex-wrap: wrap; gap: .3rem; padding-block: .3rem; vertical-align: middle }
.lot { display: grid; place-items: center; flex: none; width: 2.1em; height: 2.1em; border: 1px solid var(--input); border-radius: 50%; font-size: .95rem }
.lot.is-drawn { border-color: #9a7420; background: #e6c26a; color: #2b2005; font-weight: 600 }
.winner { display: flex; flex-wrap: wrap; align-items: center; gap: 1rem }
.winner .lot { font-size: 1.7rem; font-weight: 400 }
.winner p { flex: 1 1 10rem; margin: 0; font-size: 1.5rem }
.winner p.given-up { flex-basis: 100%; font-size: 1.2rem }
.standbys { font-size: 1.3rem; line-height: 2 }
