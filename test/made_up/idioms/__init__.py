"""Puts scripts together for real_idioms.py, from every mix of their parts. None says what should be found."""
# Importing a module adds its kinds to KINDS.
from . import closing, conditions, exceptions, loggers, other_scripts, streams
from .cases import KINDS
