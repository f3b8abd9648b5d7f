stet 56 sha384:658c0ceddce032c2ec93ad0d6c2df790ca35b82e3f3ce2910de0543e517042ed50e513aa28f6096ac7d51be6bb79e9c1

// The sites that the page may load from or send to. It checks each address against this as it runs (stet doc NEEDS, Pages).
limits site
  may connect to self

  // The claims about the notebook would mean little if any module could save over it.
  only site/src/saved may use Storage, site/src/rules/notebook.Notebook.new

  // These two are proved to say rightly how a word was asked for, so nothing else records an answer.
  only site/src/rules/session, site/src/rules/practice_test may use site/src/rules/notebook.Notebook.answer
  only site/src/rules/practice_test may use site/src/rules/notebook.Notebook.add_test

ui site/
