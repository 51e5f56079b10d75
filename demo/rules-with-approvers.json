{
  "grace_days": 0,
  "cases": {"debt": "6 years", "housing": "6 years", "adoption": "forever"},
  "documents": {"letter": "0 years", "deed": "12 years", "will": "forever"},
  "approvers": ["director", "solicitor"]
}
