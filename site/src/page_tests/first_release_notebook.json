{"weeks":[{"id":1,"begun":"2027-03-01","entries":[
  {"word":"station","variants":[],"sentence":""},
  {"word":"hopping","variants":[],"sentence":""}]}],
"attempts":[
  {"word":"station","written":"station","missed_patterns":[],"task":"recall","when":{"at":"2027-03-01T09:00:00.000252Z","day":"2027-03-01"}},
  {"word":"hopping","written":"hopping","missed_patterns":[],"task":"recall","when":{"at":"2027-03-01T09:00:00.000252Z","day":"2027-03-01"}},
  {"word":"fraction","written":"fraction","missed_patterns":[],"task":{"new_word":"tion"},"when":{"at":"2027-03-01T09:00:00.000252Z","day":"2027-03-01"}},
  {"word":"clapping","written":"claping","correction":"clapping","missed_patterns":["doubling"],"task":{"new_word":"doubling"},"when":{"at":"2027-03-01T09:00:00.000252Z","day":"2027-03-01"}},
  {"word":"clapping","written":"clapping","missed_patterns":[],"task":"retype","when":{"at":"2027-03-01T09:00:00.000252Z","day":"2027-03-01"}}],
"standings":{
  "station":{"one_star":"2027-03-01"},
  "hopping":{"one_star":"2027-03-01"},
  "fraction":{"one_star":"2027-03-01"},
  "clapping":{"retyped":"2027-03-01T09:00:00.000252Z"}},
"next_id":2}
