h2 { margin: 1.5rem 0 0.6rem; font-size: 1.2rem }
.empty h2 { margin: 0 }
.choices { margin-bottom: 0.8rem }
.choices select { width: auto; max-width: 100% }
.saved { display: grid; gap: 0.5rem; margin: 0; padding: 0 }
.saved li { padding: 0.6rem; border: 1px solid var(--border); border-radius: 0.6rem; background: var(--card) }
.saved input { width: 14rem }

.division {
  display: flex;
  flex: 1 1 12rem;
  overflow: hidden;
  border-radius: 0.3rem;
  color: white;
  font-size: 0.8rem;
  text-align: center;
}

.division > * { flex-basis: 0; padding-block: 0.15rem; background: var(--tone) }
