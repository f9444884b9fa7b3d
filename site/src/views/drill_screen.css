.bar { display: flex; flex-wrap: wrap; align-items: center; gap: .4rem 1rem; margin-bottom: .75rem; }
.bar .end { margin-inline-start: auto; }

@media (max-width: 700px) {
  .bar { gap: .3rem; }
}
