.maps {
  --cell-size: 1.9rem;
  display: flex;
  flex-wrap: wrap;
  gap: 1rem 2rem;
  padding: 0.9rem 1.1rem;
  background: var(--paper);
  border-radius: 10px;
}

.maps.roomy { --cell-size: 2.5rem }

.offer {
  display: flex;
  flex-wrap: wrap;
  align-items: center;
  justify-content: space-between;
  gap: 0.5rem 1rem;
}

.freed { flex: 1 1 14rem; line-height: 1.7 }
.remove { justify-self: start }
