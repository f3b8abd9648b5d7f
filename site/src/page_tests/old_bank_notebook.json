{"weeks":[{"id":1,"begun":"2027-03-01","entries":[{"word":"found","variants":[],"sentence":""}],"name":""}],
"attempts":[
  {"word":"found","written":"found","task":"recall","when":{"at":"2027-03-01T09:00:00.000252Z","day":"2027-03-01"}},
  {"word":"mouse","written":"mouse","task":{"new_word":"ou_ow"},"when":{"at":"2027-03-01T09:00:00.000252Z","day":"2027-03-01"}},
  {"word":"found","written":"found","task":"recall","when":{"at":"2027-03-02T09:00:00.000252Z","day":"2027-03-02"}},
  {"word":"round","written":"round","task":{"new_word":"ou_ow"},"when":{"at":"2027-03-02T09:00:00.000252Z","day":"2027-03-02"}},
  {"word":"found","written":"found","task":"recall","when":{"at":"2027-03-03T09:00:00.000252Z","day":"2027-03-03"}},
  {"word":"count","written":"count","task":{"new_word":"ou_ow"},"when":{"at":"2027-03-03T09:00:00.000252Z","day":"2027-03-03"}}],
"tests":[],
"standings":{"found":"learned","mouse":"untried","round":"untried","count":"untried"},
"next_id":2}
