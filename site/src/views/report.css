@media (width >= 700px) {
  section.report { padding: 1.4rem 1.6rem; gap: 0.8rem; }
  h2 { font-size: 1.9rem; }
}

.headline { display: grid; gap: inherit; scroll-margin-block: 1.4rem 0.5rem; }

.stars { display: grid; grid-template-columns: repeat(3, 1fr); gap: 0.5rem; }

.stars li {
  display: flex;
  align-items: center;
  gap: 0.45rem;
  margin: 0;
  padding: 0.5rem 0.6rem;
  border: 1px dashed #cfc6ad;
  border-radius: 10px;
  color: var(--muted-foreground);
  font-size: 0.82rem;
  line-height: 1.2;
}

.stars b { font-size: 1.7rem; font-weight: 400; }
.stars .earned { border-color: transparent; background: #fff1bf; color: var(--foreground); }
.earned b { color: #d99a00; }

@media (prefers-reduced-motion: no-preference) {
  .earned b { animation: pop 0.6s ease-out; }
}

@keyframes pop {
  from { scale: 0; rotate: -120deg; }
  70% { scale: 1.4; }
}

@media (width < 1000px) {
  .stars li { flex-direction: column; gap: 0; padding-inline: 0.3rem; text-align: center; }
}
