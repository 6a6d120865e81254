.memo {
  margin-bottom: 0.9rem;
  padding: 0.75rem 1.25rem;
  border: 1px solid light-dark(#efd58c, #5a4a1c);
  border-radius: 12px;
  background: light-dark(#fff3cd, #2e2813);
}

p { margin: 0 }
.rule { margin-top: 0.4rem }
.lead { font: 700 1.2rem/1.4 var(--font-heading) }
