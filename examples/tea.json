{
  "policy": {"window_days": 14},
  "orders": [{
    "id": "A", "buyer": {"region": "north"}, "placed_at": "2027-01-01T00:00:00Z",
    "lines": [{"id": "1", "product": "tea", "category": "food",
               "pack_size": 1, "packs": 4, "price_cents": 1000}]
  }],
  "offers": [{
    "id": "sale", "product": "tea", "seller": "rival", "pack_size": 1, "price_cents": 800,
    "delivery": "free", "starts_at": "2027-01-02T00:00:00Z",
    "stock": [{"at": "2027-01-02T00:00:00Z", "packs": 50}]
  }],
  "claims": [{"order": "A", "line": "1", "at": "2027-01-06T00:00:00Z"}]
}
