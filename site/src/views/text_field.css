textarea { max-height: 9rem }
p { margin: 0.3rem 0 0; font-size: 0.85rem }
