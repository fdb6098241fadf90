# The rules of hollow, one to a line. To change them, save this text as ~/.config/hollow/rules, or
# pass it with --rules. Your file replaces all of these.
#
# A PATTERN matches a whole name, and ignores the case of ASCII letters. It may have *, ?, [a-z]
# and {a,b}, and a backslash makes such a character literal. Spaces inside it count.

# litter PATTERN     A file or a link of this name isn't content.
# litter PATTERN/    Nor is any file or link in a folder of this name, at any depth.
litter Thumbs.db
litter ehthumbs.db
litter ehthumbs_vista.db
litter desktop.ini
litter .DS_Store
litter ._*
litter .localized
litter Icon[[:cntrl:]]
litter .directory
litter .Parent
litter .thumbnails/
litter @eaDir/
litter .@__thumb/

# keep PATTERN       A file of this name is a keep marker. If its folder has no other content, that
#                    folder is spared with all that's below it.
# keep PATTERN/      A folder of this name is spared with all that's below it, whatever it holds.
# A keep rule wins over a litter rule.
keep .keep
keep .keepme
keep .keep_*
keep .gitkeep
keep .hgkeep
keep .placeholder
keep *.git/
keep .hg/
keep .svn/
keep .stfolder/
keep .snapshot/
keep .snapshots/
keep .Trash/
keep .Trash-*/
keep lost+found/

# keep-with PATTERN...
#                    A folder that directly holds a match for every pattern is spared as if a keep
#                    rule named it. A pattern that ends in a slash matches a folder, and any other
#                    matches anything else. Spaces part the patterns, so write ? for one in a name.
keep-with cur/ new/ tmp/
keep-with HEAD objects/ refs/

# series WORD...     Sibling folders form a series if their names differ only in numbers, or in the
#                    words of one of these lines. List them in order, with commas between spellings.
#                    A line of seven is taken for the days of the week.
series jan,january feb,february mar,march apr,april may jun,june jul,july aug,august sep,sept,september oct,october nov,november dec,december
series mon,monday tue,tuesday wed,wednesday thu,thursday fri,friday sat,saturday sun,sunday
