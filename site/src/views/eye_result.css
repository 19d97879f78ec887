section.eye-result { gap: 1rem; outline: none; }
.answers { display: grid; align-content: start; gap: 1.2rem; }
[data-factor] { display: grid; gap: 0.4rem; }
.answer, .miss { font-size: 1.05rem; }
.miss { font-weight: 600; }
