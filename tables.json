{
  "tables": [
    {
      "from": "2027-01-01",
      "through": "2027-12-31",
      "rate": 0.10,
      "rounding": {
        "tax_to_date": {"cents": 1, "mode": "half_up"}
      }
    }
  ]
}
