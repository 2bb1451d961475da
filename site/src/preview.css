.preview { --stain: 0.95 }

/* It's on the foot of the trunk, below the lowest row of tiles. */
.preview-label {
  position: absolute;
  top: 83%;
  left: 50%;
  translate: -50%;
  margin: 0;
  padding: 0.2rem 0.8rem;
  border-radius: 1rem;
  background: var(--paper);
  box-shadow: 0 0 0 2px var(--primary);
  white-space: nowrap;
}
