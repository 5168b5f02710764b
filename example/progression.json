{
  "settings": ["class", "marae", "home"],
  "recent_days": 365,
  "evidence": {"occasions": 2, "settings": 2},
  "levels": [
    {"name": "Kākano", "evidence": {"occasions": 2, "settings": 1}},
    {"name": "Pihinga"},
    {"name": "Māhuri", "evidence": {"occasions": 3, "settings": 2}}
  ],
  "abilities": [
    {
      "name": "hears greetings",
      "skill": "listening",
      "level": "Kākano",
      "description": "Understands greetings and simple instructions",
      "may_be_inferred": true
    },
    {
      "name": "follows conversation",
      "skill": "listening",
      "level": "Pihinga",
      "description": "Follows everyday talk about family and work",
      "prerequisites": ["hears greetings"],
      "may_be_inferred": true
    },
    {
      "name": "follows elders",
      "skill": "listening",
      "level": "Māhuri",
      "description": "Follows elders' stories and speeches",
      "prerequisites": ["follows conversation"]
    },
    {
      "name": "greets",
      "skill": "speaking",
      "level": "Kākano",
      "description": "Greets people and replies",
      "may_be_inferred": true
    },
    {
      "name": "gives pepeha",
      "skill": "speaking",
      "level": "Kākano",
      "description": "Gives their own pepeha",
      "evidence": {"occasions": 1, "settings": 1}
    },
    {
      "name": "converses",
      "skill": "speaking",
      "level": "Pihinga",
      "description": "Keeps up an everyday conversation",
      "prerequisites": ["greets"],
      "may_be_inferred": true
    },
    {
      "name": "tells a story",
      "skill": "speaking",
      "level": "Māhuri",
      "description": "Tells a story without notes",
      "prerequisites": ["converses"]
    },
    {
      "name": "reads signs",
      "skill": "reading",
      "level": "Kākano",
      "description": "Reads signs and short notices",
      "may_be_inferred": true
    },
    {
      "name": "reads pānui",
      "skill": "reading",
      "level": "Pihinga",
      "description": "Reads a newsletter and says what it is about",
      "prerequisites": ["reads signs"]
    },
    {
      "name": "writes words",
      "skill": "writing",
      "level": "Kākano",
      "description": "Writes familiar words, with macrons"
    },
    {
      "name": "writes messages",
      "skill": "writing",
      "level": "Pihinga",
      "description": "Writes a short message",
      "prerequisites": ["writes words"]
    }
  ],
  "classes": [
    {"name": "Tīmatanga", "needs": {}},
    {"name": "Kōrero Mai", "needs": {"listening": "Pihinga"}},
    {"name": "Whakawhiti Kōrero", "needs": {"listening": "Pihinga", "speaking": "Pihinga"}},
    {"name": "Rumaki", "needs": {"listening": "Māhuri", "speaking": "Māhuri", "reading": "Pihinga"}}
  ]
}
