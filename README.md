# Fruit Cold Treatment Guide

An HTTP service that leads export inspectors through probe checks, precooling and a required cold spell.
