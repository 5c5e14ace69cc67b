.distances { margin: 0; padding: 0; font-size: 0.8rem }

.distances :global(:is(th, td)) {
  height: auto;
  padding: 0.1rem 0.4rem;
  background: #071f2e;
  font-size: inherit;
  line-height: 1.35;
  text-align: start;
  white-space: normal;
}
