.sample {
  display: flex;
  flex-wrap: wrap;
  align-items: center;
  justify-content: space-between;
  gap: .5rem 1rem;
  padding-block: .4rem;
  border: 1px dashed var(--input);
  background: none;
}
p { max-width: none }
