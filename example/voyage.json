{
  "ship": {
    "name": "Southern Petrel",
    "rates": [
      { "knots": 0, "tonnes_per_day": 28 },
      { "knots": 8, "tonnes_per_day": 38 },
      { "knots": 12, "tonnes_per_day": 56 },
      { "knots": 15, "tonnes_per_day": 81 },
      { "knots": 18, "tonnes_per_day": 119 },
      { "knots": 20, "tonnes_per_day": 154 },
      { "knots": 22, "tonnes_per_day": 201 }
    ]
  },
  "ports": [
    { "name": "Honolulu", "offset": "-10:00" },
    { "name": "Pago Pago", "offset": "-11:00", "windows": ["06:00-10:00"] },
    { "name": "Apia", "offset": "+13:00", "windows": ["07:00-09:00"] },
    { "name": "Suva", "offset": "+12:00", "windows": ["06:00-12:00"] },
    { "name": "Nouméa", "offset": "+11:00" },
    { "name": "Sydney", "offset": "+11:00", "windows": ["05:00-06:45"] }
  ],
  "legs": [
    {
      "departure": { "local": "2027-03-01 17:00", "is_pinned": true },
      "arrival": { "local": "2027-03-07 08:00" },
      "miles": 2276,
      "slow_out": [{ "miles": 2, "knots": 6 }],
      "slow_in": [{ "miles": 3, "knots": 6 }]
    },
    {
      "departure": { "local": "2027-03-07 22:00" },
      "arrival": { "local": "2027-03-09 07:00" },
      "miles": 82,
      "slow_out": [{ "miles": 3, "knots": 6 }]
    },
    {
      "departure": { "local": "2027-03-09 18:00" },
      "arrival": { "local": "2027-03-11 08:00" },
      "miles": 643,
      "slow_in": [{ "miles": 4, "knots": 8 }]
    },
    {
      "departure": { "local": "2027-03-11 17:00" },
      "arrival": { "local": "2027-03-13 09:00" },
      "miles": 735,
      "slow_out": [{ "miles": 4, "knots": 8 }],
      "slow_in": [{ "miles": 38, "knots": 12 }, { "miles": 2, "knots": 6 }]
    },
    {
      "departure": { "local": "2027-03-13 17:00" },
      "arrival": { "local": "2027-03-16 06:30", "is_pinned": true },
      "miles": 1068,
      "slow_out": [{ "miles": 12, "knots": 10 }],
      "slow_in": [{ "miles": 9, "knots": 9 }]
    }
  ]
}
