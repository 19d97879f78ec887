section.eye-test-result { display: grid; gap: 1rem 2.5rem; outline: none; }
.answers { display: grid; align-content: start; gap: 1.2rem; }
[data-factor] { display: grid; gap: 0.4rem; }
.answer, .miss { font-size: 1.05rem; }
.miss { font-weight: 600; }

@media (width >= 700px) {
  section.eye-test-result { grid-template-columns: minmax(0, 2fr) minmax(0, 3fr); padding: 1.4rem 1.6rem; }
  .miss { align-self: center; }

  /* On the left, this would lie just where the last look's buttons were. */
  section.eye-test-result footer { grid-column: 2; justify-content: end; }
}
