.map {
  display: flex;
  margin-inline: 0;
  padding: 1.25rem;
  overflow-x: auto;
  list-style: none;
  border-radius: var(--radius);
  background: #2b3036;
  color: #fff;
}

.map li { margin: 0 }

.booth {
  display: flex;
  flex: none;
  flex-direction: column;
  align-items: center;
  gap: .5rem;
  min-width: 2.25rem;
  min-height: 8rem;
  padding: .6rem .4rem;
  border: 2px solid #fff;
  border-radius: .6rem;
  background: #0a6b47;
}

.booth small { writing-mode: vertical-rl; color: inherit }
.office { justify-content: center; background: #4b535c }

.crossing {
  flex: 1 0 2.9rem;
  align-self: center;
  padding-bottom: 1.1rem;
  background: repeating-linear-gradient(90deg, #f5c542 0 5px, transparent 0 10px) bottom / 100% 12px no-repeat;
  font-size: .75rem;
  text-align: center;
}
