{
  "tables": [
    {
      "from": "2027-01-01",
      "through": "2027-06-30",
      "allowances": [
        {"name": "personal", "amount": 1000000, "shrinks": {"over": 10000000, "rate": 0.5}},
        {"name": "work", "amount": 200000}
      ],
      "brackets": [
        {"over": 0, "rate": 0.10},
        {"over": 1200000, "rate": 0.22},
        {"over": 5000000, "rate": 0.37}
      ],
      "bonus": {
        "method": "separate",
        "brackets": [{"over": 0, "rate": 0.22}, {"over": 100000000, "rate": 0.37}]
      },
      "pension": {"limit": 600000, "mode": "half_up"},
      "rounding": {
        "yearly_pay": {"cents": 100, "mode": "down"},
        "allowance_cut": {"cents": 100, "mode": "down"},
        "yearly_tax": {"cents": 1, "mode": "half_up"},
        "tax_to_date": {"cents": 1, "mode": "half_up"},
        "bonus_tax": {"cents": 1, "mode": "half_up"}
      }
    },
    {
      "from": "2027-07-01",
      "through": "2027-12-31",
      "allowances": [
        {"name": "personal", "amount": 1000000, "shrinks": {"over": 10000000, "rate": 0.5}},
        {"name": "work", "amount": 260000},
        {"name": "carer", "amount": 300000, "optional": true}
      ],
      "brackets": [
        {"over": 0, "rate": 0.10},
        {"over": 1200000, "rate": 0.24},
        {"over": 5000000, "rate": 0.37}
      ],
      "bonus": {"method": "on_top"},
      "pension": {"limit": 600000, "mode": "half_up"},
      "rounding": {
        "yearly_pay": {"cents": 100, "mode": "down"},
        "allowance_cut": {"cents": 100, "mode": "down"},
        "yearly_tax": {"cents": 1, "mode": "half_up"},
        "tax_to_date": {"cents": 1, "mode": "half_up"},
        "bonus_tax": {"cents": 1, "mode": "half_up"}
      }
    }
  ]
}
