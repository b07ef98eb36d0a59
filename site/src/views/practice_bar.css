.practice {
  --gap: .4rem;
  display: flex;
  flex-wrap: wrap;
  align-items: center;
  justify-content: space-between;
  gap: .4rem 1rem;
  padding: .4rem 1.25rem;
  background: var(--teal-wash);
}

@media (width < 44rem) { .practice { padding-inline: .75rem } }
