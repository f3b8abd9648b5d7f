# doubling
run+ing=running big+er=bigger clap+ing=clapping grab+ed=grabbed hot+est=hottest skip+ing=skipping
drop+ed=dropped win+er=winner dig+ing=digging hug+ed=hugged mud+y=muddy sit+ing=sitting
plan+ed=planned thin+er=thinner spin+ing=spinning rub+ed=rubbed fog+y=foggy cut+ing=cutting
trip+ed=tripped sad+est=saddest chat+ing=chatting nod+ed=nodded drum+er=drummer shop+ing=shopping
beg+ed=begged wet+est=wettest grin+ing=grinning slam+ed=slammed jog+ing=jogging step+ed=stepped

# drop_e
make+ing=making nice+est=nicest ride+ing=riding smile+ed=smiled brave+est=bravest bake+ing=baking
wave+ed=waved shine+y=shiny hide+ing=hiding skate+er=skater dance+ing=dancing joke+ed=joked
slide+ing=sliding wide+er=wider drive+ing=driving spice+y=spicy chase+ing=chasing vote+ed=voted
shake+ing=shaking cute+est=cutest race+ing=racing adore+able=adorable wipe+ing=wiping
taste+y=tasty dive+ing=diving fame+ous=famous share+ing=sharing invite+ing=inviting

# keep_e
hope+ful=hopeful safe+ly=safely care+ful=careful brave+ly=bravely use+less=useless
move+ment=movement late+ly=lately peace+ful=peaceful rude+ness=rudeness nice+ly=nicely
home+less=homeless amaze+ment=amazement polite+ly=politely grace+ful=graceful close+ly=closely
excite+ment=excitement name+less=nameless wise+ly=wisely waste+ful=wasteful pave+ment=pavement
lone+ly=lonely ripe+ness=ripeness

# y_to_i
cry+ed=cried happy+er=happier puppy+es=puppies try+ed=tried funny+est=funniest party+es=parties
carry+ed=carried lucky+ly=luckily story+es=stories hurry+ed=hurried silly+ness=silliness
fly+es=flies copy+ed=copied easy+er=easier city+es=cities worry+ed=worried angry+ly=angrily
berry+es=berries fry+ed=fried tiny+est=tiniest pony+es=ponies reply+ed=replied lazy+ness=laziness
plenty+ful=plentiful

# just_add
jump+ing=jumping play+ed=played help+ing=helping rain+ed=rained fast+er=faster sleep+ing=sleeping
stay+ed=stayed cold+est=coldest look+ing=looking melt+ed=melted fly+ing=flying deep+er=deeper
eat+ing=eating enjoy+ed=enjoyed wind+y=windy camp+ing=camping shout+ed=shouted glad+ly=gladly
carry+ing=carrying soft+est=softest float+ing=floating joy+ful=joyful

# ai_ay
Take an umbrella in the r[ai]n.
The sun shines all d[ay].
A sn[ai]l carries its shell on its back.
We made pots out of wet cl[ay].
The dog wagged its t[ai]l.
Carry the cups on a tr[ay].
Dip your brush in the red p[ai]nt.
The horse is munching dry h[ay].
You think with your br[ai]n.
Don't go! Please st[ay] here.
The ch[ai]n came off my bike.
Use the hose to spr[ay] the plants.
Hit the n[ai]l with a hammer.
The bird flew far aw[ay].
We had to w[ai]t for the bus.
Tall trees sw[ay] in the wind.
Bath water goes down the dr[ai]n.
It was wet last night, but tod[ay] is sunny.
I'm not afr[ai]d of the dark.
The juice left a st[ai]n on my shirt.

# ee_ea
Birds nest in a tr[ee].
A p[ea]ch is a soft fruit with fuzzy skin.
Wool comes from a sh[ee]p.
A l[ea]f fell from the oak.
Grass and frogs are gr[ee]n.
I had a funny dr[ea]m last night.
Brush your t[ee]th before bed.
Our t[ea]m won the game.
The king and qu[ee]n wore crowns.
Wash your hands until they're cl[ea]n.
Honey tastes sw[ee]t.
Say pl[ea]se and thank you.
Look both ways to cross the str[ee]t.
I'd like some chocolate ice cr[ea]m.
The mouse nibbled the ch[ee]se.
A bird pecks with its b[ea]k.
My bike's front wh[ee]l is bent.
Lunch is the best m[ea]l of the day.
Pepper makes me sn[ee]ze.
Good dog! Here's a tr[ea]t.

# ie_ei
The cows are in the f[ie]ld.
A lamp hangs from the c[ei]ling.
A th[ie]f stole the jewels.
Did you rec[ei]ve my letter?
May I have a p[ie]ce of cake?
To trick someone is to dec[ei]ve them.
Do you bel[ie]ve in ghosts?
She carried a sword and a sh[ie]ld.
After you pay, keep the rec[ei]pt.
The fire ch[ie]f is in charge.
My sister's daughter is my n[ie]ce.
He boasts all day. He's so conc[ei]ted.
The tiger gave a f[ie]rce roar.
Phew! What a rel[ie]f!
Work hard to ach[ie]ve your goal.
A short visit is a br[ie]f one.

# oa_ow
We rowed the b[oa]t.
The hills are white with sn[ow].
The wizard wore a long black cl[oa]k.
Plants need water to gr[ow].
Wash your hands with s[oa]p.
Bananas are yell[ow].
I like butter on my t[oa]st.
Take a breath and bl[ow] out the candles.
Cars drive along the r[oa]d.
Rest your head on the pill[ow].
A baby horse is called a f[oa]l.
Open the wind[ow] to let in some air.
Stones sink, but corks fl[oa]t.
Please thr[ow] me the ball.
I have a cough and a sore thr[oa]t.
In the sun, my shad[ow] follows me.
We bought a l[oa]f of bread.
Robin Hood shot an arr[ow] at the target.

# oi_oy
Fry the onions in olive [oi]l.
The baby dropped her t[oy].
A pencil has a sharp p[oi]nt.
They have a girl and a b[oy].
Heat the water until it starts to b[oi]l.
I hope you enj[oy] the party.
Plant the seeds in the s[oi]l.
Buzzing flies ann[oy] me.
She sang in a sweet v[oi]ce.
A big wave will destr[oy] our sandcastle.
What was that loud n[oi]se?
The cowb[oy] rode his horse.
Come and j[oi]n our club.
Would you like s[oy] sauce on your noodles?
Red or blue? It's your ch[oi]ce.
Don't tell, or you'll sp[oi]l the surprise.

# ou_ow
A cl[ou]d hid the sun.
Milk comes from a c[ow].
The cat chased a m[ou]se.
The king wears a gold cr[ow]n.
A ball is r[ou]nd.
A t[ow]n is smaller than a city.
We live in a h[ou]se with a red door.
The circus cl[ow]n has a red nose.
Open your m[ou]th for the dentist.
Turn that fr[ow]n into a smile.
Worms live under the gr[ou]nd.
Chocolate and mud are br[ow]n.
Well done! I'm pr[ou]d of you.
They don't all[ow] dogs in the pool.
Rubber balls b[ou]nce.
An angry dog may gr[ow]l.

# igh
Owls hunt at n[igh]t.
The kite flew h[igh].
It's dark, so turn on the l[igh]t.
The sun is very br[igh]t.
Turn left, and then turn r[igh]t.
The ghost gave me a fr[igh]t.
She let out a long, sad s[igh].
We boarded the plane for our fl[igh]t.
A firef[igh]ter put out the blaze.
It m[igh]t rain, or maybe not.
Your th[igh] is the top of your leg.
Glasses help people with poor eyes[igh]t.
A kn[igh]t in armor rode up to the castle.
The baby giggled with del[igh]t.

# ck
A du[ck] swam on the pond.
Coal is bla[ck].
The clo[ck] tells the time.
Throw a sti[ck] for the dog.
A giraffe has a long ne[ck].
I've lost a shoe and a so[ck].
The magician did a card tri[ck].
An apple is a healthy sna[ck].
Good lu[ck] in the race!
The third pig's house was made of bri[ck].
A big tru[ck] took the sand away.
The bird on the pond said qua[ck].
Run up and ki[ck] the ball.
Turn the key in the lo[ck].

# tch
Try to ca[tch] the ball.
The wi[tch] rode a broom.
Light the candle with a ma[tch].
Dogs love to fe[tch] a ball.
Cats can scra[tch] with their claws.
We cook in the ki[tch]en.
The eggs are about to ha[tch].
Flip the light swi[tch].
Wake up, yawn and stre[tch].
The pirate wore an eye pa[tch].
The rabbit lives in a hu[tch].
Draw a quick pencil ske[tch].
I like ke[tch]up on my fries.
Sew it one sti[tch] at a time.

# dge
A bri[dge] crosses the river.
The sheriff wears a ba[dge].
Keep the milk cold in the fri[dge].
The ju[dge] picked the winner.
Stay back from the e[dge] of the cliff.
Forgive him, and don't hold a gru[dge].
Jump aside to do[dge] the ball.
A he[dge]hog is covered in prickles.
Don't smu[dge] the wet ink.
The stubborn donkey won't bu[dge].
A bird sat on the window le[dge].
She gave me a nu[dge] with her elbow.
Cut me a we[dge] of cheese.
A solemn promise is a ple[dge].

# silent
I fell and cut my [kn]ee.
A baby sheep is a la[mb].
We hung a holly [wr]eath on the door.
I don't [kn]ow how to swim yet.
My fingers are so cold that they've gone nu[mb].
Is that answer right or [wr]ong?
Eat with a [kn]ife and fork.
A hand has four fingers and a thu[mb].
Tighten the bolt with a [wr]ench.
Tie a [kn]ot in the rope.
An arm or a leg is called a li[mb].
I wear a watch on my [wr]ist.
The prince had to [kn]eel before the king.
There's not one cru[mb] of cake left.

# le
Dinner is on the tab[le].
An app[le] is a fruit.
Blow out the birthday cand[le].
Fill your water bott[le].
Red and blue make purp[le].
I finished the jigsaw puzz[le].
She jumped in a muddy pudd[le].
Tigers live in the jung[le].
The soap bubb[le] went pop.
My aunt and unc[le] came to stay.
A turt[le] has a hard shell.
Thread the need[le] to sew.
Jokes make me gigg[le].
Stand in the midd[le] of the room.

# tion
The train left the sta[tion].
Lights, camera, ac[tion]!
One half is a frac[tion].
The wizard drank a magic po[tion].
A plus sign means addi[tion].
A made-up story is fic[tion].
The wheel was a great inven[tion].
Please sit up and pay atten[tion].
North is a direc[tion].
Rub some lo[tion] on your dry skin.
I have a stamp collec[tion].
Watch the goal again in slow mo[tion].
I saw my reflec[tion] in the mirror.
Every problem has a solu[tion].
