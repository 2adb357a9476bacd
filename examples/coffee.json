{
  "policy": {"window_days": 14, "grace_days": 7, "excluded_labels": ["clearance"]},
  "orders": [
    {
      "id": "A100", "buyer": {"region": "north"}, "placed_at": "2027-01-01T10:00:00Z",
      "coupon_cents": 500, "delivery_cents": 400,
      "lines": [
        {"id": "1", "product": "coffee-pods", "category": "food", "pack_size": 20, "packs": 3, "price_cents": 1000},
        {"id": "2", "product": "mug", "category": "kitchen", "pack_size": 1, "packs": 2, "price_cents": 1000}
      ]
    }
  ],
  "offers": [
    {
      "id": "own-sale", "product": "coffee-pods", "seller": "us", "pack_size": 20, "price_cents": 850,
      "delivery": "as_ordered", "starts_at": "2027-01-03T00:00:00Z", "ends_at": "2027-01-06T00:00:00Z",
      "stock": [{"at": "2027-01-01T00:00:00Z", "packs": 200}]
    },
    {
      "id": "catering-box", "product": "coffee-pods", "seller": "wholesale", "pack_size": 200, "price_cents": 5000,
      "delivery": "free", "groups": ["trade"], "min_packs": 2, "starts_at": "2026-12-01T00:00:00Z",
      "stock": [{"at": "2026-12-01T00:00:00Z", "packs": 40}]
    },
    {
      "id": "rival-30", "product": "coffee-pods", "seller": "rival", "pack_size": 30, "price_cents": 950,
      "delivery": {"charged": {"cents": 499, "free_from_cents": 3500}}, "starts_at": "2027-01-02T00:00:00Z",
      "stock": [{"at": "2027-01-02T00:00:00Z", "packs": 0}, {"at": "2027-01-07T09:00:00Z", "packs": 12}]
    }
  ],
  "refunds": [],
  "claims": [
    {"order": "A100", "line": "1", "at": "2027-01-04T12:00:00Z"},
    {"order": "A100", "line": "1", "at": "2027-01-08T12:00:00Z"},
    {"order": "A100", "line": "2", "at": "2027-02-01T12:00:00Z"}
  ]
}
