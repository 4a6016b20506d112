.album-actions { --gap: 0.25rem; margin-block: -0.4rem 0.5rem; font-size: 0.85rem }
