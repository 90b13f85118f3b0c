# Finding your way around
README.md says what the package does, and NOTES.md has the rules that it has to keep. This page says where
things are, and what the code calls them.

## Words
| Word | Meaning |
|-|-|
| bundle | A set of items that hints join, directly or through others. An item with no joins is a bundle too. README.md calls it a set of joined items. |
| rival | A bundle that a hint separates from another. |
| confirmed group | One of a set of bundles that are all each other's rivals. `Hints` keeps that set up. |
| anchor | The item by which a confirmed group is known. |
| stand-in | A bundle that takes a confirmed group's part in picking a question. It's apart from every confirmed group at hand, and from the other stand-ins. |
| target | An item that stands for a group, so that others can be compared with it. It's usually an anchor or a stand-in's item. |
| problem | What stays the same through a call: the distances, the bundles and the limit. |
| layout | A group for each bundle, with running sums of distances. The caller gets a *grouping*, which has a group for each item. |
| move, swap | A move takes one bundle to another group. A swap trades bundles between two groups. |
| chain | In a swap, the bundles that have to trade places together. In a contradiction, the items that joins link. |
| tangle | Bundles that are linked by rivalries, and have so many that it takes a search to place them. |
| open, settled | A pair is open if the hints and the limit allow both answers, and is otherwise settled. |
| at hand | Not set aside by the caller. |
| doubt, fit | Doubt ranks bundles for questions. A fit is an item's silhouette, which scores a limit. |

## Modules
hinted.stet has the public names and their claims. The rest is in core/.

A call starts with `solve.prepare`, which makes the problem. For each start, `solve.best_layout` makes a
guess, eases it, has the search part any rivals that are left together, and improves the result. The best
layout becomes a grouping, a limit's score, or the basis for a question.

| Job | Module | What it has |
|-|-|-|
| Input | distances | The checked table of distances, and sums over it. |
| | hint, hints | One hint, and the set that's been accepted. |
| | links, confirmed, explain | What the hints imply, the confirmed groups, and a contradiction's chain. |
| | aside | The items that are set aside. |
| Setting up | bundles, problem | The numbered bundles, and the problem. |
| | group_limit | `GroupLimit`, and the proofs that a limit is too low. |
| | solve | `Options`, `NotFound`, and the steps above. |
| Keeping rivals apart | search, tangles | The search, which has a budget and takes one tangle at a time. |
| | repair, board | Its two ways: mending clashes, and backtracking. |
| Lowering the cost | layout, sums | A layout and its running sums. |
| | tally, gain | What a group costs, and how far a gain can be trusted. |
| | seeding | The first guess. |
| | improve | The loop of moves and swaps. |
| | moves | Single moves, and easing a guess. |
| | swaps, agenda | Finding swaps, and the order in which they're tried. |
| | trade | Weighing a swap, even among huge distances. |
| | skip | Skipping ahead of a long run of swaps. |
| Answers | grouping, placement | The checked grouping, and its marks. |
| | choice, trial, silhouette | Trying a range of limits, choosing one, and scoring it. |
| | question | A `Question` and a `Turn`, and the check that a question is open. |
| | inquiry, doubt | The plan for finding an open pair, and the ranking that it uses. |

## Tests
| Where | What's there | Run by |
|-|-|-|
| tests/ | Tests of the public calls. The slow models are model.tests and question_model.tests. Shared inputs are in samples.tests, and shared checks in asking.tests. | `stet test` |
| core/*.tests | Tests of the module with the same name. The tests of layouts share starts.tests, plain.tests and problem.fakes. | `stet test` |
| test/ | Scripts that run the built package on thousands of items. All but large.stet hold its time to a ratio, through timing.stet. Stet looks for scripts in a folder of just this name. | `stet test --scripts` |

.ci/run has the whole gate. Spec functions, slow models and `choice.alone` repeat some of the code on
purpose. Never merge them with what they check, since one slip would then change both.
