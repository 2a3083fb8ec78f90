.terms {
  display: grid;
  grid-template-columns: repeat(auto-fit, minmax(min(24rem, 100%), 1fr));
  gap: 1rem;
  align-items: start;
}

.intro input { width: 11rem; }
textarea { min-height: 2.4rem; max-height: 8rem; }
.same-questions { display: grid; gap: 0.3rem; }
.choices { align-items: end; }
