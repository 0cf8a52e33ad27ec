{
  "hours": ["09:00-12:00"],
  "slot_minutes": 20,
  "specialists": [
    {"name": "李伟", "products": ["solar panels", "inverters"]},
    {"name": "王芳", "products": ["LED lamps"]},
    {"name": "陈静", "products": ["batteries"]}
  ],
  "buyers": [
    {"name": "Amara Okafor", "wants": ["solar panels", "inverters", "LED lamps"]},
    {"name": "Diego Ruiz", "wants": ["solar panels", "batteries"]},
    {"name": "Ingrid Berg", "wants": ["LED lamps", "李伟", "batteries"]},
    {"name": "Omar Haddad", "wants": ["batteries", "LED lamps", "inverters"], "available": ["09:20-11:00"]},
    {"name": "Priya Nair", "wants": ["inverters", "batteries"]}
  ]
}
