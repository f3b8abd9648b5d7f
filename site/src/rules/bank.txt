# doubling
run+ing=running big+er=bigger clap+ing=clapping grab+ed=grabbed hot+est=hottest skip+ing=skipping
drop+ed=dropped win+er=winner dig+ing=digging hug+ed=hugged mud+y=muddy sit+ing=sitting
plan+ed=planned thin+er=thinner spin+ing=spinning rub+ed=rubbed fog+y=foggy cut+ing=cutting
trip+ed=tripped sad+est=saddest chat+ing=chatting nod+ed=nodded drum+er=drummer shop+ing=shopping
beg+ed=begged wet+est=wettest grin+ing=grinning slam+ed=slammed jog+ing=jogging step+ed=stepped

# drop_e
make+ing=making nice+est=nicest ride+ing=riding smile+ed=smiled brave+est=bravest bake+ing=baking
wave+ed=waved shine+y=shiny hide+ing=hiding skate+er=skater dance+ing=dancing joke+ed=joked
slide+ing=sliding wide+er=wider drive+ing=driving spice+y=spicy chase+ing=chasing vote+ed=voted
shake+ing=shaking cute+est=cutest race+ing=racing adore+able=adorable wipe+ing=wiping
taste+y=tasty dive+ing=diving fame+ous=famous share+ing=sharing invite+ing=inviting

# keep_e
hope+ful=hopeful safe+ly=safely care+ful=careful brave+ly=bravely use+less=useless
move+ment=movement late+ly=lately peace+ful=peaceful rude+ness=rudeness nice+ly=nicely
home+less=homeless amaze+ment=amazement polite+ly=politely grace+ful=graceful close+ly=closely
excite+ment=excitement name+less=nameless wise+ly=wisely waste+ful=wasteful pave+ment=pavement
lone+ly=lonely ripe+ness=ripeness

# y_to_i
cry+ed=cried happy+er=happier puppy+es=puppies try+ed=tried funny+est=funniest party+es=parties
carry+ed=carried lucky+ly=luckily story+es=stories hurry+ed=hurried silly+ness=silliness
fly+es=flies copy+ed=copied easy+er=easier city+es=cities worry+ed=worried angry+ly=angrily
berry+es=berries fry+ed=fried tiny+est=tiniest pony+es=ponies reply+ed=replied lazy+ness=laziness
plenty+ful=plentiful

# just_add
jump+ing=jumping play+ed=played help+ing=helping rain+ed=rained fast+er=faster sleep+ing=sleeping
stay+ed=stayed cold+est=coldest look+ing=looking melt+ed=melted fly+ing=flying deep+er=deeper
eat+ing=eating enjoy+ed=enjoyed wind+y=windy camp+ing=camping shout+ed=shouted glad+ly=gladly
carry+ing=carrying soft+est=softest float+ing=floating joy+ful=joyful

# ai_ay
Take an umbrella in the r[ai]n.
The sun shines all d[ay].
A sn[ai]l carries its shell on its back.
We made pots out of wet cl[ay].
The dog wagged its t[ai]l.
Freeze some water in an ice cube tr[ay].
Dip your brush in the red p[ai]nt.
Grass that's dried for horses is called h[ay].
You think with your br[ai]n.
I can't st[ay] awake any longer.
The ch[ai]n came off my bike.
A can of bug spr[ay] keeps flies off.
Hit the n[ai]l with a hammer.
The bird flew far aw[ay].
We had to w[ai]t for the bus.
We had a long holid[ay] by the sea.
Bath water goes down the dr[ai]n.
It was wet last night, but tod[ay] is sunny.
I'm not afr[ai]d of the dark.
The juice left a st[ai]n on my shirt.

# ee_ea
An oak is a kind of tr[ee].
A p[ea]ch is a soft fruit with fuzzy skin.
The woolly sh[ee]p said baa.
A l[ea]f fell from the oak.
The color of grass is gr[ee]n.
I had a funny dr[ea]m last night.
In the cold, water will fr[ee]ze into ice.
Our t[ea]m won the game.
The king and qu[ee]n wore crowns.
Wash your hands until they're cl[ea]n.
Honey tastes sw[ee]t.
Say pl[ea]se and thank you.
Look both ways to cross the str[ee]t.
I'd like some chocolate ice cr[ea]m.
The mouse nibbled the ch[ee]se.
A bird pecks with its b[ea]k.
My bike's front wh[ee]l is bent.
Lunch is the best m[ea]l of the day.
Achoo! Pepper makes me sn[ee]ze.
Good dog! Here's a tr[ea]t.

# ie_ei
The cows are in the f[ie]ld.
A lamp hangs from the c[ei]ling.
A th[ie]f stole the jewels.
Did you rec[ei]ve my letter?
May I have a p[ie]ce of cake?
To trick someone is to dec[ei]ve them.
Do you bel[ie]ve in ghosts?
She carried a sword and a sh[ie]ld.
After you pay, keep the rec[ei]pt.
The fire ch[ie]f is in charge.
My sister's daughter is my n[ie]ce.
He boasts all day. He's so conc[ei]ted.
The tiger gave a f[ie]rce roar.
Phew! What a rel[ie]f!
Work hard to ach[ie]ve your goal.
A short visit is a br[ie]f one.

# oa_ow
We rowed the b[oa]t.
We built an igloo out of blocks of sn[ow].
The wizard wore a long black cl[oa]k.
Plants need water to gr[ow].
Wash your hands with s[oa]p.
Mix blue and yell[ow] to make green.
I like butter on my t[oa]st.
Take a breath and bl[ow] out the candles.
Cars drive along the r[oa]d.
This pill[ow] is stuffed with feathers.
A baby horse is called a f[oa]l.
Open a wind[ow] to let in some air.
Stones sink, but corks fl[oa]t.
Please thr[ow] me the ball.
I have a cough and a sore thr[oa]t.
I made a shad[ow] puppet on the wall.
We bought a l[oa]f of bread.
Robin Hood shot an arr[ow] at the target.

# oi_oy
Fry the onions in olive [oi]l.
Another word for a plaything is a t[oy].
A pencil has a sharp p[oi]nt.
The opposite of girl is b[oy].
Heat the water until it starts to b[oi]l.
I hope you will enj[oy] the party.
Plant the seeds in the s[oi]l.
Buzzing flies can ann[oy] a horse.
She sang in a sweet v[oi]ce.
A big wave will destr[oy] our sandcastle.
The drill made a loud n[oi]se.
The cowb[oy] rode his horse.
Come and j[oi]n our club.
To give someone a job is to empl[oy] them.
Red or blue? Make your ch[oi]ce.
I hope the rain won't sp[oi]l our picnic.

# ou_ow
A cl[ou]d hid the sun.
The farmer milked a c[ow] that said moo.
A tiny m[ou]se squeaked in its hole.
The king wears a gold cr[ow]n.
A ball is r[ou]nd.
A village may grow into a t[ow]n, and then a city.
We live in a h[ou]se with a red door.
The circus cl[ow]n has a red nose.
Open your m[ou]th for the dentist.
Turn that fr[ow]n into a smile.
Worms live under the gr[ou]nd.
Chocolate and mud are br[ow]n.
Well done! I'm pr[ou]d of you.
They don't all[ow] dogs in the pool.
Drop a rubber ball, and it will b[ou]nce.
An angry dog may gr[ow]l.

# igh
Owls hunt at n[igh]t.
The opposite of low is h[igh].
It's dark, so turn on the l[igh]t.
We got up br[igh]t and early.
Turn left, and then turn r[igh]t.
The loud bang gave me a fr[igh]t.
She breathed a s[igh] of relief.
We boarded the plane for our fl[igh]t.
A firef[igh]ter put out the blaze.
It m[igh]t rain, or maybe not.
Your th[igh] is the top of your leg.
Glasses help people with poor eyes[igh]t.
A kn[igh]t in armor rode up to the castle.
The baby giggled with del[igh]t.

# ck
A mother du[ck] swam by with her babies.
A zebra has bla[ck] and white stripes.
The clo[ck] tells the time.
Throw a sti[ck] for the dog.
A giraffe has a long ne[ck].
Put a so[ck] on your foot, and then a shoe.
The magician did a card tri[ck].
An apple is a healthy sna[ck].
Good lu[ck] in the race!
We built the wall one bri[ck] at a time.
A big tru[ck] took the sand away.
The bird on the pond said qua[ck].
Run up and ki[ck] the ball.
Use the key to lo[ck] the door.

# tch
Run, or we won't ca[tch] the bus.
A wi[tch] is a woman who flies on a broom.
The umpire said I won the tennis ma[tch].
Dogs love to fe[tch] a ball.
Don't scra[tch] that mosquito bite.
We cook in the ki[tch]en.
Soon a chick will ha[tch] from this egg.
Flip a swi[tch] to turn on the lamp.
Wake up, yawn and stre[tch].
The pirate wore an eye pa[tch].
He hurt his leg, so he walks with a cru[tch].
A quick, rough drawing is called a ske[tch].
I like ke[tch]up on my fries.
Sew it one sti[tch] at a time.

# dge
A bri[dge] crosses the river.
The sheriff pinned on a star-shaped ba[dge].
Keep the milk cold in the fri[dge].
A ju[dge] wears a robe and sits in court.
Goldilocks ate the little bear's porri[dge].
Forgive him, and don't hold a gru[dge].
Jump aside to do[dge] the ball.
A he[dge]hog is covered in prickles.
Don't smu[dge] the wet ink.
The door is stuck, and won't bu[dge] an inch.
A bird sat on a narrow window le[dge].
She gave me a nu[dge] with her elbow.
Cut me a we[dge] of cheese.
A solemn promise is a ple[dge].

# silent
I fell and cut my [kn]ee.
A baby sheep is a la[mb].
We hung a holly [wr]eath on the door.
I don't [kn]ow how to swim yet.
My fingers are so cold that they've gone nu[mb].
Is that answer right or [wr]ong?
Eat with a [kn]ife and fork.
A hand has four fingers and a thu[mb].
Tighten the bolt with a [wr]ench.
Tie a [kn]ot in the rope.
An arm or a leg is called a li[mb].
I wear a watch on my [wr]ist.
The prince had to [kn]eel before the king.
Not one cru[mb] of the cookie was left.

# le
A tab[le] has four legs and a flat top.
An app[le] is a fruit.
A wax cand[le] has a wick.
The baby drinks milk from a bott[le].
Red and blue make purp[le].
I finished a jigsaw puzz[le].
She jumped in a muddy pudd[le].
A jung[le] is a hot, wet forest.
A soap bubb[le] went pop.
My dad's brother is my unc[le].
A turt[le] has a hard shell.
Thread a need[le] to sew.
Jokes make me laugh and gigg[le].
Stand in the midd[le] of the room.

# tion
We waited on the platform at a train sta[tion].
An ac[tion] movie has lots of chases and stunts.
One half is a frac[tion].
One sip of a magic po[tion] made her well again.
Smoke from cars causes air pollu[tion].
I love science fic[tion] books about robots.
The wheel was a great inven[tion].
Please sit up and pay atten[tion].
North is a direc[tion].
Rub some lo[tion] on your dry skin.
I have a stamp collec[tion].
Anger is a strong emo[tion].
I saw my reflec[tion] in the mirror.
Every problem has a solu[tion].
